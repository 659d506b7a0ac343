// Helpers that read a picture as a person would, from its pixels alone.
import shading { Rgb }
import ./font { Font }
import ./picture { Picture }

pub fn channels(color: Rgb) -> List<u8> { copy color.opaque().to_packed().le_bytes()[..3] }

// Returns the lettering that starts at a place, up to the first thing that isn't a character.
// The letter O is read as a zero, which has the same glyph.
pub fn text_at(picture: Picture, left: Int, top: Int, font: Font, ink: Rgb) -> Text {
  var text = ""
  loop {
    x = left + 6 * font.dot * text.size
    character = "0123456789EISeflmnors/+-., ".bytes.first_where(candidate => {
      has_character(picture, x, top, font, ink, "{Char(candidate)}")
    }) else return text.trim_end()

    text.push_char(Char(character))
  }
}

fn has_character(picture: Picture, left: Int, top: Int, font: Font, ink: Rgb, text: Str) -> Bool {
  var sample = Picture(font.width(text), font.height(), shading.black)
  if left + sample.width > picture.width { return false }

  font.write(edit sample, 0, 0, text, shading.white)
  inked = channels(ink)
  for y in 0..sample.height {
    for x in 0..sample.width {
      if (picture.pixel(left + x, top + y) == inked) != (sample.pixel(x, y)[0] > 0) { return false }
    }
  }

  true
}

// Returns the top left of each place where this lettering stands whole, with no other ink near
// enough to run into it.
pub fn places_of(picture: Picture, text: Str, font: Font, ink: Rgb) -> List<(Int, Int)> {
  margin = 3 * font.dot  // With any less, the 2 of a 12 would stand alone, since a 1 is narrow.
  var sample = Picture(font.width(text) + 2 * margin, font.height() + 2 * margin, shading.black)
  font.write(edit sample, margin, margin, text, shading.white)
  strokes = pixels_of(sample, shading.white)

  inked = pixels_of(picture, ink)
  (first_x, first_y) = strokes.keys()[0]
  var places = List<(Int, Int)>()
  for (x, y) in inked {
    (left, top) = (x - first_x, y - first_y)
    is_here = strokes.all(((across, down)) => inked.has((left + across, top + down)))
      and strokes.size == inked.count(((other_x, other_y)) => {
        left <= other_x < left + sample.width and top <= other_y < top + sample.height
      })

    if is_here { places.push((left + margin, top + margin)) }
  }

  places
}

pub fn pixels_of(picture: Picture, color: Rgb) -> Set<(Int, Int)> {
  wanted = channels(color)
  var found = Set<(Int, Int)>()
  for y in 0..picture.height {
    for x in 0..picture.width {
      if picture.pixel(x, y) == wanted { found.add((x, y)) }
    }
  }

  found
}
