import ./pixels { channels, text_at }

const scale = Scale { dimmest: 4, brightest: 6 }

expect rows(scale, 12, 20).map(row => row.label) == ["f/8", "f/5.6", "f/4", "none"]
expect rows(scale, 11, 21).map(row => row.label) == ["more", "f/8", "f/5.6", "f/4", "less", "none"]

test "a reading's color is found in the legend at its own label" {
  thirds = each(12..=20)
  var picture = Picture(100, 100, shading.black)
  listed = rows(scale, 12, 20)
  draw(edit picture, 0, 0, listed, Font { dot: 1 }, shading.white)

  (whole, fraction) = f_stop.label(thirds).cut('+')
  row = listed.find_where(each_row => each_row.label == whole) else panic("it's on the scale")
  column = if fraction is none { 0 } else if fraction == "1/3" { 1 } else { 2 }
  expect picture.pixel(10 * column + 5, 13 * row + 5)
    == scale.color(thirds).opaque().to_packed().le_bytes()[..3]
}

test "each label is written beside its own swatches" {
  font = Font { dot: each(1, 3) }
  listed = rows(scale, 11, 21)
  var picture = Picture(7 + width(font), 9 + height(listed, font), shading.black)
  draw(edit picture, 7, 9, listed, font, shading.white)

  expected = [
    ("more", [21, 21, 21]),
    ("f/8", [18, 19, 20]),
    ("f/5.6", [15, 16, 17]),
    ("f/4", [12, 13, 14]),
    ("less", [11, 11, 11]),
  ]

  for i, (label, readings) in expected {
    top = 9 + 13 * i * font.dot
    expect text_at(picture, 7 + 34 * font.dot, top + 3 * font.dot / 2, font, shading.white) == label
    for third, thirds in readings {
      expect picture.pixel(7 + (10 * third + 5) * font.dot, top + 5 * font.dot)
        == channels(scale.color(thirds))
    }
  }
}
