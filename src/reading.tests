// Helpers that read a picture as a person would, from its pixels alone.
import shading { Rgb }
import ./font { Font }
import ./picture { Picture }

pub fn channels(color: Rgb) -> List<u8> { copy color.opaque().to_packed().le_bytes()[..3] }

// Returns the lettering that starts at a place, up to the first thing that isn't a character.
// The letter O is read as a zero, which has the same glyph.
pub fn text_at(picture: Picture, left: Int, top: Int, font: Font, ink: Rgb) -> Text {
  var text = ""
  loop {
    x = left + 6 * font.dot * text.size
    character = "0123456789ISeflmnors/+-., ".bytes.first_where(candidate => {
      has_character(picture, x, top, font, ink, "{Char(candidate)}")
    }) else return text.trim_end()

    text.push_char(Char(character))
  }
}

fn has_character(picture: Picture, left: Int, top: Int, font: Font, ink: Rgb, text: Str) -> Bool {
  var sample = Picture(font.width(text), font.height(), shading.black)
  if left + sample.width > picture.width { return false }

  font.write(edit sample, 0, 0, text, shading.white)
  inked = channels(ink)
  for y in 0..sample.height {
    for x in 0..sample.width {
      if (picture.pixel(left + x, top + y) == inked) != (sample.pixel(x, y)[0] > 0) { return false }
    }
  }

  true
}
