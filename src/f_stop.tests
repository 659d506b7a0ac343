expect label(0) == "f/1"
expect label(15) == "f/5.6"
expect label(16) == "f/5.6+1/3"
expect label(17) == "f/5.6+2/3"
expect label(18) == "f/8"
expect label(-1) == "f/0.7+2/3"
expect label(-6) == "f/0.5"
expect label(50) == "f/256+2/3"

test "the whole stops are the ones on a lens" {
  expect List.filled_by(19, i => label(3 * i - 6)).join(" ").replace("f/", "")
    == "0.5 0.7 1 1.4 2 2.8 4 5.6 8 11 16 22 32 45 64 90 128 180 256"
}

test "each whole stop's number is near a power of the square root of two" {
  stop = each(-2..=16)
  number = label(3 * stop).trim_prefix("f/").to_float() else panic("a label has a number")
  expect (number / (F64(stop) / 2.0).exp2()).is_near(1.0, 0.03)
}

test "every label reads back as its count" {
  thirds = each(-6..=50)
  expect parse(label(thirds)) == thirds
}

test "only a label is read" {
  expect parse(each("", "f/", "5.6", "f/5.7", "f/5.6+", "f/5.6+3/3", "f/8.0", "f/360")) is none
}
