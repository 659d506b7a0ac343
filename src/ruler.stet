// The round distances that are marked along an edge of the map.

pub data Tick { meters: F64, label: Text }

// Returns ticks from `low` to `high`, at the finest round step that's at least `least_step`.
pub fn ticks(low: F64, high: F64, least_step: F64) -> List<Tick> {
  require least_step > 0.0

  exponent = least_step.log10().floor().to_int() else panic("a step is finite")
  digit = [1, 2, 5].first_where(n => F64.from_decimal(n, exponent) >= least_step)
  if digit is some(n) {
    multiples(low, high, n, exponent)
  } else {
    multiples(low, high, 1, exponent + 1)
  }
}

// The step is digit * 10^exponent. Each tick is worked out in decimal, so that one at 0.3 isn't a
// rounding error past an edge at 0.3.
fn multiples(low: F64, high: F64, digit: Int, exponent: Int) -> List<Tick> {
  step = F64.from_decimal(digit, exponent)
  first = (low / step).floor().to_int() else panic("a plane is finite")
  last = (high / step).ceil().to_int() else panic("a plane is finite")

  var found = List<Tick>()
  for count in first..=last {
    meters = F64.from_decimal(count * digit, exponent)
    if low <= meters <= high {
      found.push(Tick { meters, label: "{meters.without_exponent()}m" })
    }
  }

  found
}
