// The rulers along the map's bottom and left edges: which round distances they mark, and where.
import shading { Rgb }
import ./area { Area }
import ./font { Font }
import ./grid { Grid, Resolution }
import ./picture { Picture }
import ./setup { Plane }

// In the font's dots.
const usual_spacing = 45  // The least between two ticks. It fits a label of 7 characters.
const line_length = 3
const label_offset = 6   // From the cells to a label.
pub const label_gap = 4  // The least between a label and what's beside it.

pub data Tick { meters: F64, label: Text }

pub data Rulers { across: List<Tick>, up: List<Tick>, font: Font }

// A tick, and where its line and its label are in the picture.
pub data Mark { label: Text, line: Area, lettering: Area }

// Spreads the ticks out until their labels fit between them.
pub fn Rulers.new(plane: Plane, resolution: Resolution, font: Font) -> Rulers {
  meters_per_pixel = max(plane.width(), plane.height()) / F64(resolution)
  var spacing = usual_spacing * font.dot
  loop {
    least_step = F64(spacing) * meters_per_pixel
    rulers = Rulers {
      across: ticks(plane.left, plane.right, least_step),
      up: ticks(plane.bottom, plane.top, least_step),
      font,
    }

    needed = rulers.widest_label() + label_gap * font.dot
    if needed <= spacing { return rulers }
    spacing = needed
  }
}

pub fn Rulers.widest_label(self) -> Int {
  (@across + @up).map(tick => @font.width(tick.label)).max() else 0
}

// Puts the ticks around `cells`, which is where the grid is in the picture.
pub fn Rulers.marks(self, grid: Grid, cells: Area) -> List<Mark> {
  length = line_length * @font.dot
  offset = label_offset * @font.dot
  height = @font.height()
  var marks = List<Mark>()
  for tick in @across {
    x = cells.left + grid.column_at(tick.meters)
    width = @font.width(tick.label)
    marks.push(Mark {
      label: tick.label,
      line: Area { left: x, top: cells.bottom(), width: 1, height: length },
      lettering: Area { left: x - width / 2, top: cells.bottom() + offset, width, height },
    })
  }

  for tick in @up {
    y = cells.top + grid.row_at(tick.meters)
    width = @font.width(tick.label)
    marks.push(Mark {
      label: tick.label,
      line: Area { left: cells.left - length, top: y, width: length, height: 1 },
      lettering: Area { left: cells.left - offset - width, top: y - height / 2, width, height },
    })
  }

  marks
}

pub fn Mark.draw(self, edit picture: Picture, font: Font, ink: Rgb) {
  picture.fill(@line, ink)
  font.write(edit picture, @lettering.left, @lettering.top, @label, ink)
}

// Returns ticks from `low` to `high`, at the finest round step that's at least `least_step`.
fn ticks(low: F64, high: F64, least_step: F64) -> List<Tick> {
  require least_step > 0.0

  exponent = least_step.log10().floor().to_int() else panic("a step is finite")
  digit = [1, 2, 5].first_where(n => F64.from_decimal(n, exponent) >= least_step)
  if digit is some(n) {
    multiples(low, high, n, exponent)
  } else {
    multiples(low, high, 1, exponent + 1)
  }
}

// The step is digit * 10^exponent. Each tick is worked out in decimal, so that one at 0.3 isn't a
// rounding error past an edge at 0.3.
fn multiples(low: F64, high: F64, digit: Int, exponent: Int) -> List<Tick> {
  step = F64.from_decimal(digit, exponent)
  first = (low / step).floor().to_int() else panic("a plane is finite")
  last = (high / step).ceil().to_int() else panic("a plane is finite")

  var found = List<Tick>()
  for count in first..=last {
    meters = F64.from_decimal(count * digit, exponent)
    if low <= meters <= high {
      found.push(Tick { meters, label: "{meters.without_exponent()}m" })
    }
  }

  found
}
