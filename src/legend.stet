// The key to the map's colors, with a row for each band.
import shading { Rgb }
import ./area { Area }
import ./bands { Scale, Stop }
import ./f_stop
import ./font { Font }
import ./picture { Picture }

// A row has a swatch for each third of its stop, from the whole stop on the left.
pub data Row { label: Text, swatches: List<Rgb> }

pub spec fn Row.is_key_to(self, stop: Stop, scale: Scale) -> Bool {
  @label == f_stop.label(3 * stop)
    and @swatches.size == 3
    and every third in 0..3 { identical(@swatches[third], scale.color(3 * stop + third)) }
}

// Lists the bands from brightest to dimmest, with those off the scale if the map has any.
pub fn rows(scale: Scale, dimmest: Int, brightest: Int) -> List<Row> {
  // Each stop on the scale has a row, with that stop's label and the colors of its thirds.
  claim every stop in scale.dimmest..scale.brightest + 1 {
    any row in result { row.is_key_to(stop, scale) }
  }

  var listed = List<Row>()
  if scale.band(brightest) is :over { listed.push(plain_row("more", scale.color(brightest))) }
  for stop in reverse scale.dimmest..scale.brightest + 1 {
    swatches = List.filled_by(3, third => scale.color(3 * stop + third))
    listed.push(Row { label: f_stop.label(3 * stop), swatches })
  }

  if scale.band(dimmest) is :under { listed.push(plain_row("less", scale.color(dimmest))) }
  listed.push(plain_row("none", scale.color(none)))
  listed
}

fn plain_row(label: Str, color: Rgb) -> Row { Row { label, swatches: List.filled(3, color) } }

// In the font's dots.
const swatch_side = 10
const row_pitch = 13
const label_offset = 3 * swatch_side + 4

pub fn width(font: Font) -> Int { label_offset * font.dot + font.width("f/0.5") }
pub fn height(listed: [Row], font: Font) -> Int { listed.size * row_pitch * font.dot }

pub fn draw(edit picture: Picture, left: Int, top: Int, listed: [Row], font: Font, ink: Rgb) {
  side = swatch_side * font.dot
  for i, row in listed {
    y = top + i * row_pitch * font.dot
    strip = Area { left, top: y, width: 3 * side, height: side }
    picture.fill(strip.grown(1), ink * 0.2)
    for third, color in row.swatches {
      picture.fill(Area { ..strip, left: left + third * side, width: side }, color)
    }

    text_top = y + (side - font.height()) / 2
    font.write(edit picture, left + label_offset * font.dot, text_top, row.label, ink)
  }
}
