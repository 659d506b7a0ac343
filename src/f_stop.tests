expect label(0) == "f/1"
expect label(15) == "f/5.6"
expect label(16) == "f/5.6+1/3"
expect label(17) == "f/5.6+2/3"
expect label(18) == "f/8"
expect label(-1) == "f/0.7+2/3"
expect label(-6) == "f/0.5"
expect label(50) == "f/256+2/3"

test "the whole stops are the ones on a lens" {
  expect List.filled_by(19, i => label(3 * i - 6)).join(" ").replace("f/", "")
    == "0.5 0.7 1 1.4 2 2.8 4 5.6 8 11 16 22 32 45 64 90 128 180 256"
}

test "each whole stop's number is near a power of the square root of two" {
  stop = each(-2..=16)
  number = label(3 * stop).trim_prefix("f/").to_float() else panic("a label has a number")
  expect (number / (F64(stop) / 2.0).exp2()).is_near(1.0, 0.03)
}

test "a camera's labels are the rounded f-numbers, with its two exceptions" {
  expect List.filled_by(54, i => label(i - 3, :camera)).join(" ").replace("f/", "")
    == "0.7 0.8 0.9 1 1.1 1.2 1.4 1.6 1.8 2 2.2 2.5 2.8 3.2 3.5 4 4.5 5 5.6 6.3 7.1 8 9 10 11 13 14 "
      + "16 18 20 22 25 29 32 36 40 45 51 57 64 72 81 90 102 114 128 144 161 180 203 228 256 287 323"
}

test "of the two thirds that round to f/0.6, only the nearer has that label" {
  expect List.filled_by(3, i => label(i - 6, :camera)) == ["f/0.5", "f/0.5+1/3", "f/0.6"]
  expect parse("f/0.6") == parse("f/0.5+2/3")
}

test "every label reads back as its count" {
  thirds = each(-6..=50)
  expect parse(label(thirds, each(Spelling.all))) == thirds
}

test "only a label is read" {
  expect parse(each("", "f/", "5.6", "f/5.7", "f/5.6+", "f/5.6+3/3", "f/8.0", "f/360")) is none
  expect parse(each("f/6.7", "f/5.0", "f/6.3+1/3", "6.3", "F/6.3", "f/10.1", "f/.6")) is none

  // Rounding alone would give these, but cameras don't.
  expect parse(each("f/1.3", "f/3.6", "f/23", "f/91", "f/181")) is none
}
