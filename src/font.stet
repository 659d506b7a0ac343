// Lettering for the map. It has just the characters that the map's own labels use.
import shading { Rgb }
import ./area { Area }
import ./picture { Picture }

// Each glyph is 7 rows of 5 dots, from the top.
table glyph(character: u8) -> Str {
  '0'  => ".###. #...# #...# #...# #...# #...# .###."
  '1'  => "..#.. .##.. ..#.. ..#.. ..#.. ..#.. .###."
  '2'  => ".###. #...# ....# ...#. ..#.. .#... #####"
  '3'  => ".###. #...# ....# ..##. ....# #...# .###."
  '4'  => "...#. ..##. .#.#. #..#. ##### ...#. ...#."
  '5'  => "##### #.... ####. ....# ....# #...# .###."
  '6'  => "..##. .#... #.... ####. #...# #...# .###."
  '7'  => "##### ....# ...#. ..#.. .#... .#... .#..."
  '8'  => ".###. #...# #...# .###. #...# #...# .###."
  '9'  => ".###. #...# #...# .#### ....# ...#. .##.."
  'E'  => "##### #.... #.... ####. #.... #.... #####"
  'I'  => ".###. ..#.. ..#.. ..#.. ..#.. ..#.. .###."
  'O'  => ".###. #...# #...# #...# #...# #...# .###."
  'S'  => ".#### #.... #.... .###. ....# ....# ####."
  'e'  => "..... ..... .###. #...# ##### #.... .###."
  'f'  => "..##. .#..# .#... ###.. .#... .#... .#..."
  'l'  => ".##.. ..#.. ..#.. ..#.. ..#.. ..#.. .###."
  'm'  => "..... ..... ##.#. #.#.# #.#.# #.#.# #.#.#"
  'n'  => "..... ..... #.##. ##..# #...# #...# #...#"
  'o'  => "..... ..... .###. #...# #...# #...# .###."
  'r'  => "..... ..... #.##. ##..# #.... #.... #...."
  's'  => "..... ..... .#### #.... .###. ....# ####."
  '/'  => "....# ....# ...#. ..#.. .#... #.... #...."
  '+'  => "..... ..#.. ..#.. ##### ..#.. ..#.. ....."
  '-'  => "..... ..... ..... .###. ..... ..... ....."
  '.'  => "..... ..... ..... ..... ..... .##.. .##.."
  ','  => "..... ..... ..... ..... .##.. ..#.. .#..."
  ' '  => "..... ..... ..... ..... ..... ..... ....."
  else => "##### #...# #...# #...# #...# #...# #####"
}

// `dot` is the side of one dot, in pixels.
pub data Font { dot: Int }

pub fn Font.height(self) -> Int { 7 * @dot }
pub fn Font.width(self, text: Str) -> Int { (6 * text.size - 1) * @dot }

pub fn Font.write(self, edit picture: Picture, left: Int, top: Int, text: Str, color: Rgb) {
  for i, character in text.bytes {
    for at, mark in glyph(character).bytes {
      if mark != '#' { continue }
      (x, y) = (left + (6 * i + at % 6) * @dot, top + at / 6 * @dot)
      picture.fill(Area { left: x, top: y, width: @dot, height: @dot }, color)
    }
  }
}
