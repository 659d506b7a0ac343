// The library's math functions, whose results the prover can't bound. Here each one is checked
// against the range that its mathematics gives it, so that proofs can rely on that range. Callers
// have to prove that their arguments are finite, so only a fault in the library could fail a check.
import vectors { Vec2 }
import extra/space

pub fn library_fault() -> never { panic("a math function's result is out of its range") }

// Returns the cosine as x, and the sine as y.
pub fn cos_sin(degrees: F64) -> Vec2<F64> {
  proved require degrees.abs() <= 360.0
  claim result.x.abs() <= 1.0 and result.y.abs() <= 1.0

  found = space.direction_from_degrees(degrees)
  if found.x.abs() <= 1.0 and found.y.abs() <= 1.0 { found } else { library_fault() }
}

pub fn atan2(y: F64, x: F64) -> F64 {
  proved require y.abs() <= 1e50, x.abs() <= 1e50
  claim result.abs() <= 3.2

  radians = y.atan2(x)
  if radians.abs() <= 3.2 { radians } else { library_fault() }
}

pub fn log2(number: F64) -> F64 {
  proved require number > 0.0, number <= F64.max_value()
  claim identical(result, number.log2()) and result.abs() <= 1100.0

  exponent = number.log2()
  if exponent.abs() <= 1100.0 { exponent } else { library_fault() }
}
