// A float from zero up to where twice it would overflow, which is far more than any light.
type Bits = u64 where it < 0x7fe0_0000_0000_0000

fn expect_least(total: F64, added: F64) {
  sum = least_to_reach(total, added)
  expect sum + added >= total
  expect sum == 0.0 or (sum > 0.0 and sum.nextafter(0.0) + added < total)
}

test "a sum reaches its total, and the float before it doesn't" (total: Bits, added: Bits) {
  expect_least(F64.from_bits(total), F64.from_bits(added))
}

test "the least sum that reaches a total is found at each power of two, and for ties" {
  exponent = each(-1074, -1030, -1022, -1021, -1020, -970, 0, 190)
  for nudge in -3..=3 {
    total = F64(exponent).exp2() * (1.0 + F64(nudge) * F64.epsilon() / 2.0)
    for halvings in 0..60 {
      for other in -3..=3 {
        expect_least(total, F64(exponent - halvings).exp2() * (1.0 + F64(other) * F64.epsilon()))
      }
    }
  }
}

test "the least float that passes is found, however far off it is" (a: Bits, b: Bits, c: Bits) {
  bits = [a, b, c].sorted()
  (low, least, high) = (F64.from_bits(bits[0]), F64.from_bits(bits[1]), F64.from_bits(bits[2]))
  expect least_passing(low, high, number => number >= least) == least
}

expect least_to_reach(1.0, 0.0) == 1.0
expect least_to_reach(1.0, 1.0) == 0.0
expect least_to_reach(0.0, 0.0) == 0.0
