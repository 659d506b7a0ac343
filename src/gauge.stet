// What a wanted point reads at any setting of the dials. That's the report's f-stop exactly, but
// it's quick enough to ask for tens of millions of times.
import ./dials { Dial, Levels }
import ./exposure { Camera }
import ./f_stop { Thirds }
import ./geometry { Meter }
import ./illuminance { Lux }
import ./power { Level, Power }
import ./setup { Light, Setup }

// The reading that stands for no light. It's further from any want than a real one can be.
const unlit = -20_000

// The fraction by which an estimate may be off. Adding in another order moves it by under 1e-15 for
// each light, and the report's logarithms are good to 1e-11.
const doubt = 1e-6

const level_count = power.highest - power.lowest + 1

// One light's part of the total.
type Part = locked(Lux) | unlocked(Dial)

pub type Gauge {
  want: Thirds,
  camera: Camera,
  parts: List<Part>,                           // In the setup's order.
  by_dial: [[Lux; level_count]; dials.count],  // From the lowest level up.
  locked_lux: F64,
  least_for_f1: F64,  // In lux.
}

pub fn Gauge.new(meter: Meter, want: Thirds, studio: Setup, camera: Camera) -> Gauge {
  require dials.needed_by(studio.lights) <= dials.count

  var gauge = Gauge {
    want,
    camera,
    parts: [],
    by_dial: [[0.0; level_count]; dials.count],
    locked_lux: 0.0,
    least_for_f1: camera.least_lux_for_f1(),
  }

  var dial = 0
  for light in studio.lights {
    if light.locked {
      lux = light.source(camera.shutter).lux_at(meter)
      gauge.parts.push(:locked(lux))
      gauge.locked_lux += lux
    } else {
      for level in power.lowest..=power.highest {
        source = Light { ..light, power: Power { level } }.source(camera.shutter)
        gauge.by_dial[dial][level - power.lowest] = source.lux_at(meter)
      }

      gauge.parts.push(:unlocked(dial))
      dial += 1
    }
  }

  gauge
}

pub fn Gauge.lux_from(self, dial: Dial, level: Level) -> Lux {
  @by_dial[dial][level - power.lowest]
}

// Returns by how many thirds the point reads over its want, which is negative if it's under.
pub fn Gauge.excess(self, levels: Levels) -> Int {
  (@estimate(levels) else @reading(levels)) - @want
}

pub spec fn Gauge.excess_at(self, levels: Levels) -> Int {
  opaque
  @known_excess(levels) else 0
}

// To a proof, this is none where `excess` would panic.
fn Gauge.known_excess(self, levels: Levels) -> Int? { @excess(levels) }

// Whether turning dials up never lowers the reading. The prover can't follow `log2`.
pub spec fn Gauge.keeps_order(self) -> Bool {
  every low: Levels {
    every high: Levels {
      if dials.are_in_order(low, high) { @excess_at(low) <= @excess_at(high) }
    }
  }
}

// This takes the same time however many lights are locked, but it rounds in its own way. So it
// returns none if that could matter.
fn Gauge.estimate(self, levels: Levels) -> Int? {
  var lux = @locked_lux
  for dial, level in levels { lux += @lux_from(dial, level) }

  // A third of a stop doubles the cube, so its exponent counts thirds with no call for a logarithm.
  ratio = lux / @least_for_f1
  cube = ratio * ratio * ratio
  if cube < 1e-300 { return none }
  thirds = exponent_of(cube * (1.0 - doubt))
  if thirds == exponent_of(cube * (1.0 + doubt)) { thirds } else { none }
}

// Returns the whole part of a positive, normal number's base-two logarithm.
fn exponent_of(number: F64) -> Int { Int(number.bits() >> 52) - 1023 }

// Adds the lights in the report's order, so that even the rounding is the same.
fn Gauge.reading(self, levels: Levels) -> Int {
  var lux: Lux = 0.0
  for part in @parts {
    lux += match part {
      :locked(fixed) => fixed
      :unlocked(dial) => @lux_from(dial, levels[dial])
    }
  }

  @camera.thirds(lux) else unlit
}
