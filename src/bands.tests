expect Scale.covering(10, 17, []) == Scale { dimmest: 3, brightest: 5 }
expect Scale.covering(-90, 30, []) == Scale { dimmest: 3, brightest: 10 }
expect Scale.covering(-90, 30, [20, -1]) == Scale { dimmest: -1, brightest: 10 }
expect Scale.covering(-90, -80, []) == Scale { dimmest: -2, brightest: -2 }
expect Scale.covering(49, 90, []) == Scale { dimmest: 16, brightest: 16 }

test "a band holds a whole stop and its two thirds" {
  scale = Scale { dimmest: -1, brightest: 5 }
  expect scale.band(none) == :unlit
  expect scale.band(-4) == :under
  expect scale.band(each(-3..=-1)) == :stop(-1)
  expect scale.band(each(15..=17)) == :stop(5)
  expect scale.band(18) == :over
}

test "a marked point that has an f-stop is on the scale" (a: i8, b: i8, marked: f_stop.Thirds) {
  expect Scale.covering(min(a, b), max(a, b), [marked]).band(marked) is :stop(_)
}

test "no two readings on a scale share a color" {
  scale = Scale { dimmest: each(-2..=16), brightest: 16 }
  var seen = Set.of([scale.color(none).opaque().to_packed()])
  for thirds in 3 * scale.dimmest - 1..=51 {
    expect seen.add(scale.color(thirds).opaque().to_packed())
  }
}
