// The quick way to a meter's reading, which adds the locked lights as one. It rounds in its own
// way, so it gives no answer where that could matter.
import ./dials { Levels }
import ./exposure { Camera }
import ./parts { Parts }

// The fraction by which an estimate may be off. Adding in another order moves it by under 1e-15 for
// each light, and the report's logarithms are good to 1e-11.
const doubt = 1e-6

pub type Estimate { locked_lux: F64, least_lux_for_f1: F64 }

pub fn Estimate.new(parts: Parts, camera: Camera) -> Estimate {
  Estimate { locked_lux: parts.locked_lux(), least_lux_for_f1: camera.least_lux_for_f1() }
}

// Returns none if the light is very faint, or too near the edge of a third to be sure.
pub fn Estimate.reading(self, parts: Parts, levels: Levels) -> Int? {
  var lux = @locked_lux
  for dial, level in levels { lux += parts.lux_from(dial, level) }

  // A third of a stop doubles the cube, so its exponent counts thirds with no call for a logarithm.
  ratio = lux / @least_lux_for_f1
  cube = ratio * ratio * ratio
  if cube < 1e-300 { return none }
  thirds = exponent_of(cube * (1.0 - doubt))
  if thirds == exponent_of(cube * (1.0 + doubt)) { thirds } else { none }
}

// Returns the whole part of a positive, normal number's base-two logarithm.
fn exponent_of(number: F64) -> Int { Int(number.bits() >> 52) - 1023 }
