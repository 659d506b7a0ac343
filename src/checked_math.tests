import math
import ./geometry { Degrees }

test "any angle has a cosine and a sine" (degrees: Degrees) {
  expect cos_sin(degrees).length().is_near(1.0, 1e-15)
}

// A cosine or a sine could only be rounded past 1 where it's nearly 1.
test "an angle that's a hair from a quarter turn has a cosine and a sine" {
  quarter = 90.0 * F64(each(-4..=4))
  for halvings in 0..1075 {
    hair = (1.0).ldexp(-halvings)
    expect cos_sin(min(quarter + hair, 360.0)).length().is_near(1.0, 1e-15)
    expect cos_sin(max(quarter - hair, -360.0)).length().is_near(1.0, 1e-15)
  }
}

test "any finite direction has an angle" {
  sizes = [0.0, 5e-324, 1e-160, 1.0, 1e50]
  y = each(sizes) * each(1.0, -1.0)
  x = each(sizes) * each(1.0, -1.0)
  expect atan2(y, x).abs() <= math.pi
}

expect log2(5e-324) == -1074.0
expect log2(F64.max_value()) == 1024.0
