import sim
import ./lookup { unlit }
import ./samples { face, shutter_speed, strobe }
import ./setup { Light, Point }

fn reported(setup: Setup, levels: Levels, meter: Meter, camera: Camera) -> Int {
  camera.thirds(dials.turned_to(levels, setup).lux_at(meter, camera.shutter)) else unlit
}

test "a gauge reads as the report would, at any powers and with any lights locked" (
  levels: Levels,
  locks: [Bool; 4],
  iso: exposure.Iso,
  want: Thirds,
) {
  var setup = face()
  for i, edit light in setup.lights { light.locked = locks[i] }
  setup.lights[1].output = :candela(5000.0)
  shutter = shutter_speed(each("1/125", "2"))
  camera = Camera { iso, shutter }
  for point in setup.points {
    gauge = Gauge(point.meter(), want, setup, camera)
    expected = reported(setup, levels, point.meter(), camera)
    expect gauge.excess(levels) == expected - want
    expect gauge.lookup.reading(gauge.parts, levels) == expected
  }
}

test "the estimate serves for ordinary light" {
  setup = face()
  gauge = Gauge(setup.points[0].meter(), 0, setup, Camera {})
  expect gauge.estimate.reading(gauge.parts, dials.written(setup)) == 18
}

test "a gauge reads as the report would for any lights at all" (
  lights: [Light; 6],
  levels: Levels,
  facing: geometry.Aim,
) {
  setup = Setup { ..face(), lights }
  meter = Point { name: "a", position: [0.0, 1.0, 0.5], facing }.meter()
  expect Gauge(meter, 0, setup, Camera {}).excess(levels)
    == reported(setup, levels, meter, Camera {})
}

fn lamp(candela: F64, locked: Bool) -> Light {
  Light { ..strobe([0.0, 1.6, 1.0], :candela(candela), diameter: 0.1), locked }
}

test "a gauge reads as the report would on each side of a third's edge, where rounding decides" {
  base = face()
  meter = base.points[2].meter()
  thirds = each(0..24)
  edge = ((F64(thirds) - 0.5) / 3.0).exp2() * 250.0 * 125.0 / 100.0
  candela = edge / lamp(1.0, true).source(exposure.usual_shutter).lux_at(meter)

  var seen = Set<Int>()
  for step in -100..=100 {
    nudged = 0.4 * candela * (1.0 + F64(step) * 2e-16)
    lights = [(0.1 * candela, false), (nudged, true), (0.2 * candela, false), (0.3 * candela, true)]
    setup = Setup { ..base, lights: lights.map(((output, locked)) => lamp(output, locked)) }
    expected = reported(setup, dials.highest, meter, Camera {})
    expect Gauge(meter, 0, setup, Camera {}).excess(dials.highest) == expected
    seen.add(expected)
  }

  expect seen == Set.of([thirds - 1, thirds])
}

// Each light is about this many halvings fainter than the edge of a third, so that the faintest are
// all but lost in the rounding.
type Halvings = Int where 5 <= it <= 56

data Faint { halvings: Halvings, digits: u8 }

// The locked lights that come just before each dial, and then those after them all.
type Locked = List<Faint> where it.size <= 2

test "a gauge reads as the report would wherever the locked lights come, however faint each is" (
  unlocked: [Faint; 6],
  locked: [Locked; 7],
  levels: Levels,
) {
  set_time_limit(120s)
  base = face()
  meter = base.points[2].meter()
  var setup = Setup { ..base, lights: [] }
  for dial, group in locked {
    for faint in group { setup.lights.push(faint.lamp(true)) }
    if dial < dials.count { setup.lights.push(unlocked[dial].lamp(false)) }
  }

  gauge = Gauge(meter, 0, setup, Camera {})
  expect gauge.lookup.reading(gauge.parts, levels) == reported(setup, levels, meter, Camera {})

  // One more light is set to the very last float that reads f/8, and then to the first that
  // doesn't.
  at = Sim.below(setup.lights.size + 1)
  setup.lights.insert(at, lamp(0.0, true))
  first_over = Int((1e5).bits()).partition_point(bits => {
    setup.lights[at] = lamp(F64.from_bits(u64(bits)), true)
    reported(setup, levels, meter, Camera {}) <= 18
  })

  for over in 0..=1 {
    setup.lights[at] = lamp(F64.from_bits(u64(first_over - 1 + over)), true)
    expect Gauge(meter, 18, setup, Camera {}).excess(levels) == over
  }
}

fn Faint.lamp(self, locked: Bool) -> Light {
  lamp((10_000.0 + 37.1 * F64(@digits)) * F64(-@halvings).exp2(), locked)
}

// The search relies on this.
test "turning a dial up never lowers a reading" (lights: [Light; 6], levels: Levels, dial: Dial) {
  base = face()
  for setup in [base, Setup { ..base, lights }] {
    gauge = Gauge(base.points[2].meter(), 0, setup, Camera {})
    var turned = levels, readings = List<Int>()
    for level in power.lowest..=power.highest {
      turned[dial] = level
      readings.push(gauge.excess(turned))
    }

    expect readings.is_sorted()
  }
}

test "no light at all reads lower than the faintest light" {
  base = face()
  gauge =
    Gauge(base.points[2].meter(), 0, Setup { ..base, lights: [lamp(1e-322, false)] }, Camera {})
  expect gauge.excess(dials.lowest) == unlit
  expect unlit < gauge.excess(dials.highest) < -3000
}

test "light of any magnitude reads as in the report, with the most extreme cameras" {
  base = face()
  meter = base.points[2].meter()
  shutter = shutter_speed(each("1e-6", "1e6"))
  camera = Camera { iso: each(1, 10_000_000), shutter }
  for exponent in -323..=9 {
    setup = Setup { ..base, lights: [lamp((10.0).pow(F64(exponent)), true)] }
    expect Gauge(meter, 0, setup, camera).excess(dials.highest)
      == reported(setup, dials.highest, meter, camera)
  }
}
