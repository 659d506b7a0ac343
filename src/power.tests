expect "{full}" == "1/1"
expect "{Power { level: -1 }}" == "1/2+2/3"
expect "{Power { level: -8 }}" == "1/8+1/3"
expect "{Power { level: -27 }}" == "1/512"
expect full.fraction() == 1.0
expect Power { level: -6 }.fraction() == 0.25

test "each third of a stop down is the cube root of half the light" {
  level = each(-27..0)
  step = Power { level }.fraction() / Power { level: level + 1 }.fraction()
  expect (step * step * step).is_near(0.5, 1e-12)
}

test "every setting reads back" {
  power = Power { level: each(-27..=0) }
  expect Power.read("{power}") == power
}

test "only a setting is read" {
  expect Power.read(each("", "1/3", "1/1+1/3", "1/1024")) is none
}
