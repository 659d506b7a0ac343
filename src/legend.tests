const scale = Scale { dimmest: 4, brightest: 6 }

expect rows(scale, 12, 20).map(row => row.label) == ["f/8", "f/5.6", "f/4", "none"]
expect rows(scale, 11, 21).map(row => row.label) == ["more", "f/8", "f/5.6", "f/4", "less", "none"]

test "a reading's color is found in the legend at its own label" {
  thirds = each(12..=20)
  var picture = Picture(100, 100, shading.black)
  listed = rows(scale, 12, 20)
  draw(edit picture, 0, 0, listed, Font { dot: 1 }, shading.white)

  (whole, fraction) = f_stop.label(thirds).cut('+')
  row = listed.find_where(each_row => each_row.label == whole) else panic("it's on the scale")
  column = if fraction is none { 0 } else if fraction == "1/3" { 1 } else { 2 }
  expect picture.pixel(10 * column + 5, 13 * row + 5)
    == scale.color(thirds).opaque().to_packed().le_bytes()[..3]
}
