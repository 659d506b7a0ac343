// Where each thing goes in the map's picture. The title runs along the top, and the plane's cells
// are under it, with a ruler to their left and another below them. The legend is on the right.
import ./area { Area, Pixel }
import ./font { Font }
import ./grid { Grid, Resolution }
import ./legend
import ./ruler { Rulers }

// The lettering grows with the map. Its dots are a pixel wider for each this many cells.
const cells_per_dot = 500

// In the font's dots. The margins leave room for the number of a point on the plane's edge.
const title_top = 8
const cells_top = 32
const left_margin = 12   // Left of the cells, besides the width of the rulers' widest label.
const ruler_height = 12  // Under the cells.
const legend_gap = 18    // Between the cells and the legend.
const outer_margin = 12  // At the picture's right and bottom.

pub data Layout {
  width: Int,
  height: Int,
  font: Font,
  title: Pixel,  // Its top left.
  cells: Area,
  marks: List<ruler.Mark>,
  legend: Pixel,           // Its top left.
  room_for_numbers: Area,  // All that's under the title and left of the legend.
}

pub fn Layout.new(grid: Grid, resolution: Resolution, title: Str, key: [legend.Row]) -> Layout {
  dot = resolution.ceil_div(cells_per_dot)
  font = Font { dot }
  rulers = Rulers(grid.plane, resolution, font)
  left = rulers.widest_label() + left_margin * dot
  cells = Area { left, top: cells_top * dot, width: grid.columns, height: grid.rows }
  marks = rulers.marks(grid, cells)

  legend_left = left_of_legend(cells, marks, font)
  right = max(legend_left + legend.width(font), left + font.width(title))
  bottom = max(cells.bottom() + ruler_height * dot, cells.top + legend.height(key, font))
  height = bottom + outer_margin * dot
  under_title = title_top * dot + font.height()
  Layout {
    width: right + outer_margin * dot,
    height,
    font,
    title: Pixel { x: left, y: title_top * dot },
    cells,
    marks,
    legend: Pixel { x: legend_left, y: cells.top },
    room_for_numbers: Area {
      left: 0,
      top: under_title,
      width: legend_left,
      height: height - under_title,
    },
  }
}

// The legend may reach down past the ruler, whose last label may stick out past the cells.
fn left_of_legend(cells: Area, marks: [ruler.Mark], font: Font) -> Int {
  past_cells = cells.right() + legend_gap * font.dot
  past_labels = marks.map(mark => mark.lettering.right() + ruler.label_gap * font.dot).max()
  max(past_cells, past_labels else past_cells)
}
