import ./exposure { Camera, Shutter }

test "every glyph is 7 rows of 5" {
  expect glyph(u8(each(0..256))).words().map(row => row.size) == [5; 7]
}

test "text is drawn as its glyphs show, and is as wide as it says" {
  font = Font { dot: 2 }
  var picture = Picture(font.width("17"), font.height(), shading.black)
  font.write(edit picture, 0, 0, "17", shading.white)

  var seen = ""
  for y in 0..picture.height by 2 {
    for x in 0..picture.width by 2 {
      seen.add(if picture.pixel(x, y)[0] > 0 { "#" } else { "." })
    }

    seen.add("\n")
  }

  expect seen == """
    ..#...#####
    .##.......#
    ..#......#.
    ..#.....#..
    ..#....#...
    ..#....#...
    .###...#...

    """
}

test "each character of a title, a legend or a ruler has a glyph of its own" {
  var seen = Set.of([glyph('?')])
  for character in "0123456789EISeflmnors/+-., ".bytes { expect seen.add(glyph(character)) }
  expect glyph('O') == glyph('0')  // The letter is only in "ISO", where it can't be misread.
}

test "the title of any shutter speed that's accepted has a glyph for each character" {
  spelling = each("12", "1.5", "1/125", "1e2", "1/2e1")
  for at in 0..=spelling.size {
    for added in 0..256 {
      shutter = Shutter.read("{spelling[..at]}{Char(u8(added))}{spelling[at..]}") else continue
      title = "{Camera { shutter }}"
      expect (title, title.bytes.any(character => glyph(character) == glyph('?'))) == (title, false)
    }
  }
}
