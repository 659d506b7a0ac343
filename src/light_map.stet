// Draws the plane in false color, with a contour line at each whole stop, its marked points,
// rulers and a legend.
import shading
import ./bands { Scale }
import ./exposure { Camera }
import ./font { Font }
import ./grid { Grid, Resolution }
import ./legend
import ./picture { Picture }
import ./ruler { Tick }
import ./setup { Plane, Point, Setup }

const paper = shading.srgb(0x17181c)
const ink = shading.srgb(0xe6e6e6)
const contour_shade: F32 = 0.15

// Where the grid's top left cell is in the picture, and the lettering that goes around it.
data Frame { left: Int, top: Int, font: Font, across: List<Tick>, up: List<Tick> }

fn frame_for(plane: Plane, resolution: Resolution) -> Frame {
  font = Font { dot: resolution.ceil_div(500) }

  // Ticks are far enough apart for a label of 7 characters, and more if the labels are longer.
  meters_per_pixel = max(plane.width(), plane.height()) / F64(resolution)
  var spacing = 45 * font.dot
  loop {
    across = ruler.ticks(plane.left, plane.right, F64(spacing) * meters_per_pixel)
    up = ruler.ticks(plane.bottom, plane.top, F64(spacing) * meters_per_pixel)
    widest = (across + up).map(tick => font.width(tick.label)).max() else 0
    if widest + 4 * font.dot <= spacing {
      return Frame { left: widest + 12 * font.dot, top: 26 * font.dot, font, across, up }
    }

    spacing = widest + 4 * font.dot
  }
}

pub fn draw(setup: Setup, camera: Camera, resolution: Resolution) -> Picture {
  // The cells that are drawn were metered from this setup, for this camera.
  claim before draw_cells(_, _, drawn, _) {
    any Grid.of(metered, _, used) returned cells {
      identical(metered, setup) and identical(used, camera) and identical(cells, drawn)
    }
  }

  // The cells and the legend share one scale, and every marked point's f-stop is on it.
  claim before draw_cells(_, _, _, used) {
    any legend.rows(keyed, _, _) returned _ { keyed == used }
  }

  claim before draw_cells(_, _, _, used) {
    every point in setup.points {
      if reading_at(point, setup, camera) is some(thirds) { used.shows(thirds) }
    }
  }

  grid = Grid.of(setup, resolution, camera)

  // If no cell has light, any scale will do.
  (dimmest, brightest) = grid.extremes() else (0, 0)
  scale = Scale.covering(dimmest, brightest, marked_readings(setup, camera))
  key = legend.rows(scale, dimmest, brightest)

  frame = frame_for(setup.plane, resolution)
  font = frame.font
  gap = 12 * font.dot
  title = "{camera}"
  legend_left = frame.left + grid.columns + gap
  width = max(legend_left + legend.width(font), frame.left + font.width(title)) + gap
  height = frame.top + max(grid.rows + gap, legend.height(key, font)) + gap

  var picture = Picture(width, height, paper)
  font.write(edit picture, frame.left, 8 * font.dot, title, ink)
  draw_cells(edit picture, frame, grid, scale)
  draw_rulers(edit picture, frame, grid)
  legend.draw(edit picture, legend_left, frame.top, key, font, ink)
  for i, point in setup.points { draw_point(edit picture, frame, grid, point, "{i + 1}") }
  picture
}

fn marked_readings(setup: Setup, camera: Camera) -> List<Int> {
  claim every point in setup.points {
    if reading_at(point, setup, camera) is some(thirds) { result.has(thirds) }
  }

  setup.points.filter_map(point => reading_at(point, setup, camera))
}

fn reading_at(point: Point, setup: Setup, camera: Camera) -> Int? {
  camera.thirds(setup.lux_at(point.spot(), camera.shutter))
}

fn draw_cells(edit picture: Picture, frame: Frame, grid: Grid, scale: Scale) {
  picture.fill(frame.left - 1, frame.top - 1, grid.columns + 2, grid.rows + 2, ink * 0.2)
  for row in 0..grid.rows {
    for column in 0..grid.columns {
      color = scale.color(grid.thirds(column, row))
      shade = if is_on_contour(grid, scale, column, row) { contour_shade } else { 1.0 }
      picture.fill(frame.left + column, frame.top + row, 1, 1, color * shade)
    }
  }
}

// A cell is on a contour if the cell to its right, or the one below it, is in another band.
fn is_on_contour(grid: Grid, scale: Scale, column: Int, row: Int) -> Bool {
  band = scale.band(grid.thirds(column, row))
  (column + 1 < grid.columns and scale.band(grid.thirds(column + 1, row)) != band)
    or (row + 1 < grid.rows and scale.band(grid.thirds(column, row + 1)) != band)
}

fn draw_rulers(edit picture: Picture, frame: Frame, grid: Grid) {
  font = frame.font
  length = 3 * font.dot
  bottom = frame.top + grid.rows
  for tick in frame.across {
    x = frame.left + grid.column_at(tick.meters)
    picture.fill(x, bottom, 1, length, ink)
    font.write(edit picture, x - font.width(tick.label) / 2, bottom + 2 * length, tick.label, ink)
  }

  for tick in frame.up {
    y = frame.top + grid.row_at(tick.meters)
    picture.fill(frame.left - length, y, length, 1, ink)
    left = frame.left - 2 * length - font.width(tick.label)
    font.write(edit picture, left, y - font.height() / 2, tick.label, ink)
  }
}

// Draws a cross, under the point's number in the report. White on black shows up on any band.
fn draw_point(edit picture: Picture, frame: Frame, grid: Grid, point: Point, number: Str) {
  x = frame.left + grid.column_at(point.spot().x)
  y = frame.top + grid.row_at(point.spot().y)
  font = frame.font
  for (color, half) in [(shading.black, font.dot), (shading.white, font.dot / 2)] {
    reach = 3 * font.dot + half
    picture.fill(x - reach, y - half, 2 * reach + 1, 2 * half + 1, color)
    picture.fill(x - half, y - reach, 2 * half + 1, 2 * reach + 1, color)
  }

  left = x - font.width(number) / 2
  top = y - 14 * font.dot
  pad = font.dot
  picture.fill(left - pad, top - pad, font.width(number) + 2 * pad, font.height() + 2 * pad, paper)
  font.write(edit picture, left, top, number, shading.white)
}
