// What a wanted point reads at any setting of the dials. That's the report's f-stop exactly, but
// it's quick enough to ask for tens of millions of times.
import ./dials { Dial, Levels }
import ./exposure { Camera }
import ./f_stop { Thirds }
import ./geometry { Meter }
import ./illuminance { Lux }
import ./power { Level, Power }
import ./setup { Light, Setup }

// The reading that stands for no light. It's further from any want than a real one can be.
const unlit = -20_000

// How near to the edge of a third, in thirds, an estimate is no longer trusted. Adding in another
// order moves it by under 1e-15 for each light, and the logarithms by under 1e-11.
const doubt = 1e-6

const level_count = power.highest - power.lowest + 1

// One light's part of the total.
type Part = locked(Lux) | unlocked(Dial)

pub type Gauge {
  want: Thirds,
  camera: Camera,
  parts: List<Part>,                           // In the setup's order.
  by_dial: [[Lux; level_count]; dials.count],  // From the lowest level up.
  locked_lux: F64,
  thirds_of_one_lux: F64,
}

pub fn Gauge.new(meter: Meter, want: Thirds, studio: Setup, camera: Camera) -> Gauge {
  require dials.needed_by(studio.lights) <= dials.count

  var gauge = Gauge {
    want,
    camera,
    parts: [],
    by_dial: [[0.0; level_count]; dials.count],
    locked_lux: 0.0,
    thirds_of_one_lux: camera.thirds_of_one_lux(),
  }

  var dial = 0
  for light in studio.lights {
    if light.locked {
      lux = light.source(camera.shutter).lux_at(meter)
      gauge.parts.push(:locked(lux))
      gauge.locked_lux += lux
    } else {
      for level in power.lowest..=power.highest {
        source = Light { ..light, power: Power { level } }.source(camera.shutter)
        gauge.by_dial[dial][level - power.lowest] = source.lux_at(meter)
      }

      gauge.parts.push(:unlocked(dial))
      dial += 1
    }
  }

  gauge
}

pub fn Gauge.lux_from(self, dial: Dial, level: Level) -> Lux {
  @by_dial[dial][level - power.lowest]
}

// Returns by how many thirds the point reads over its want, which is negative if it's under.
pub fn Gauge.excess(self, levels: Levels) -> Int {
  (@estimate(levels) else @reading(levels)) - @want
}

// This takes the same time however many lights are locked, but it rounds in its own way. So it
// returns none if that could matter.
fn Gauge.estimate(self, levels: Levels) -> Int? {
  var lux = @locked_lux
  for dial, level in levels { lux += @lux_from(dial, level) }
  if lux == 0.0 { return unlit }

  thirds = 3.0 * lux.log2() + @thirds_of_one_lux
  nearest = (thirds + 0.5).floor()
  if (thirds - nearest).abs() < 0.5 - doubt { nearest.to_int() } else { none }
}

// Adds the lights in the report's order, so that even the rounding is the same.
fn Gauge.reading(self, levels: Levels) -> Int {
  var lux: Lux = 0.0
  for part in @parts {
    lux += match part {
      :locked(fixed) => fixed
      :unlocked(dial) => @lux_from(dial, levels[dial])
    }
  }

  @camera.thirds(lux) else unlit
}
