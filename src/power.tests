expect "{full}" == "1/1"
expect "{Power { level: -1 }}" == "1/2+2/3"
expect "{Power { level: -8 }}" == "1/8+1/3"
expect "{Power { level: -27 }}" == "1/512"
expect full.fraction() == 1.0
expect Power { level: -6 }.fraction() == 0.25

test "every setting reads back" {
  power = Power { level: each(-27..=0) }
  expect Power.read("{power}") == power
}

test "only a setting is read" {
  expect Power.read(each("", "1/3", "1/1+1/3", "1/1024")) is none
}
