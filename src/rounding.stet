// Works backward from a rounded result to the least float that gives it. Nothing here is negative,
// so the floats are in the same order as their bits.

// Returns the least float from `low` to `high` that passes a test, where all after it pass too.
pub fn least_passing(low: F64, high: F64, passes: fn(F64) -> Bool) -> F64 {
  steps = Int(high.bits() - low.bits()).partition_point(step => not passes(above(low, step)))
  above(low, steps)
}

// Returns the least sum that comes to `total` or more once `added` is added to it.
pub fn least_to_reach(total: F64, added: F64) -> F64 {
  if added >= total { return 0.0 }

  // Sums this small aren't rounded, and a processor is very slow to halve them.
  if total <= F64.smallest_normal() { return total - added }

  // A sum rounds up from halfway, so this is within a float or two.
  var sum = ((total - added) + (below(total) - added)) / 2.0

  // It's often one too low. Mending that with no branch, ahead of the loops, halves the time.
  sum = above(sum, if sum + added < total { 1 } else { 0 })
  while sum + added < total { sum = above(sum) }
  while below(sum) + added >= total { sum = below(sum) }
  sum
}

fn below(number: F64) -> F64 { F64.from_bits(number.bits() - 1) }

fn above(number: F64, steps: Int = 1) -> F64 { F64.from_bits(number.bits() + u64(steps)) }
