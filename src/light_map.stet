// Draws the plane in false color, with a contour line at each whole stop, its marked points,
// rulers and a legend.
import shading
import ./area { Area, Pixel }
import ./bands { Scale }
import ./exposure { Camera }
import ./font { Font }
import ./geometry { Meter }
import ./grid { Grid, Resolution }
import ./legend
import ./markers { Marker }
import ./picture { Picture }
import ./ruler { Tick }
import ./setup { Plane, Point, Setup }

const paper = shading.srgb(0x17181c)
const ink = shading.srgb(0xe6e6e6)
const contour_shade: F32 = 0.15

// In the font's dots. The grid's margins leave room for the number of a point on its edge.
const title_top = 8
const grid_top = 32
const legend_gap = 18

// Where the grid's top left cell is in the picture, and the lettering that goes around it.
data Frame { left: Int, top: Int, font: Font, across: List<Tick>, up: List<Tick> }

fn frame_for(plane: Plane, resolution: Resolution) -> Frame {
  font = Font { dot: resolution.ceil_div(500) }

  // Ticks are far enough apart for a label of 7 characters, and more if the labels are longer.
  meters_per_pixel = max(plane.width(), plane.height()) / F64(resolution)
  var spacing = 45 * font.dot
  loop {
    across = ruler.ticks(plane.left, plane.right, F64(spacing) * meters_per_pixel)
    up = ruler.ticks(plane.bottom, plane.top, F64(spacing) * meters_per_pixel)
    widest = (across + up).map(tick => font.width(tick.label)).max() else 0
    if widest + 4 * font.dot <= spacing {
      return Frame { left: widest + 12 * font.dot, top: grid_top * font.dot, font, across, up }
    }

    spacing = widest + 4 * font.dot
  }
}

pub fn draw(setup: Setup, camera: Camera, resolution: Resolution) -> Picture {
  // The cells that are drawn were metered from this setup, for this camera.
  claim before draw_cells(_, _, drawn, _) {
    any Grid.of(metered, _, used) returned cells {
      identical(metered, setup) and identical(used, camera) and identical(cells, drawn)
    }
  }

  // The cells and the legend share one scale, and the f-stop at every marked spot is on it.
  claim before draw_cells(_, _, _, used) {
    any legend.rows(keyed, _, _) returned _ { keyed == used }
  }

  claim before draw_cells(_, _, _, used) {
    every point in setup.points {
      if reading_at(point, setup, camera) is some(thirds) { used.shows(thirds) }
    }
  }

  grid = Grid.of(setup, resolution, camera)

  // If no cell has light, any scale will do.
  (dimmest, brightest) = grid.extremes() else (0, 0)
  scale = Scale.covering(dimmest, brightest, marked_readings(setup, camera))
  key = legend.rows(scale, dimmest, brightest)

  frame = frame_for(setup.plane, resolution)
  font = frame.font
  gap = 12 * font.dot
  title = "{camera}"
  marks = ruler_marks(frame, grid)
  legend_left = left_of_legend(frame, grid, marks)
  width = max(legend_left + legend.width(font), frame.left + font.width(title)) + gap
  height = frame.top + max(grid.rows + gap, legend.height(key, font)) + gap

  var picture = Picture(width, height, paper)
  font.write(edit picture, frame.left, title_top * font.dot, title, ink)
  draw_cells(edit picture, frame, grid, scale)
  for mark in marks { mark.draw(edit picture, font) }
  legend.draw(edit picture, legend_left, frame.top, key, font, ink)

  // The points' numbers go under the title, left of the legend, and around the rulers.
  under_title = title_top * font.dot + font.height()
  room = Area { left: 0, top: under_title, width: legend_left, height: height - under_title }
  rulers = marks.flat_map(mark => [mark.line, mark.lettering])
  marked = setup.points.map(point => marker_for(point, frame, grid))
  markers.draw(edit picture, marked, room, rulers, font, paper)
  picture
}

// The legend may reach down past the ruler, whose last label may stick out past the grid.
fn left_of_legend(frame: Frame, grid: Grid, marks: [RulerMark]) -> Int {
  past_grid = frame.left + grid.columns + legend_gap * frame.font.dot
  past_labels = marks.map(mark => mark.lettering.right() + 4 * frame.font.dot).max()
  max(past_grid, past_labels else past_grid)
}

fn marked_readings(setup: Setup, camera: Camera) -> List<Int> {
  claim every point in setup.points {
    if reading_at(point, setup, camera) is some(thirds) { result.has(thirds) }
  }

  setup.points.filter_map(point => reading_at(point, setup, camera))
}

// The map shows the plane, so it's colored as if every point lay flat.
fn reading_at(point: Point, setup: Setup, camera: Camera) -> Int? {
  camera.thirds(setup.lux_at(Meter.flat(point.spot()), camera.shutter))
}

fn draw_cells(edit picture: Picture, frame: Frame, grid: Grid, scale: Scale) {
  cells = Area { left: frame.left, top: frame.top, width: grid.columns, height: grid.rows }
  picture.fill(cells.grown(1), ink * 0.2)
  for row in 0..grid.rows {
    for column in 0..grid.columns {
      color = scale.color(grid.thirds(column, row))
      shade = if is_on_contour(grid, scale, column, row) { contour_shade } else { 1.0 }
      picture.fill(Pixel { x: cells.left + column, y: cells.top + row }.area(), color * shade)
    }
  }
}

// A cell is on a contour if the cell to its right, or the one below it, is in another band.
fn is_on_contour(grid: Grid, scale: Scale, column: Int, row: Int) -> Bool {
  band = scale.band(grid.thirds(column, row))
  (column + 1 < grid.columns and scale.band(grid.thirds(column + 1, row)) != band)
    or (row + 1 < grid.rows and scale.band(grid.thirds(column, row + 1)) != band)
}

fn marker_for(point: Point, frame: Frame, grid: Grid) -> Marker {
  middle = Pixel {
    x: frame.left + grid.column_at(point.spot().x),
    y: frame.top + grid.row_at(point.spot().y),
  }

  Marker { middle, symbol: if point.is_written_flat() { :cross } else { :ring } }
}

// A ruler's tick, and where its line and its label are in the picture.
data RulerMark { label: Text, line: Area, lettering: Area }

fn ruler_marks(frame: Frame, grid: Grid) -> List<RulerMark> {
  length = 3 * frame.font.dot
  height = frame.font.height()
  bottom = frame.top + grid.rows
  var marks = List<RulerMark>()
  for tick in frame.across {
    x = frame.left + grid.column_at(tick.meters)
    width = frame.font.width(tick.label)
    marks.push(RulerMark {
      label: tick.label,
      line: Area { left: x, top: bottom, width: 1, height: length },
      lettering: Area { left: x - width / 2, top: bottom + 2 * length, width, height },
    })
  }

  for tick in frame.up {
    y = frame.top + grid.row_at(tick.meters)
    width = frame.font.width(tick.label)
    marks.push(RulerMark {
      label: tick.label,
      line: Area { left: frame.left - length, top: y, width: length, height: 1 },
      lettering: Area { left: frame.left - 2 * length - width, top: y - height / 2, width, height },
    })
  }

  marks
}

fn RulerMark.draw(self, edit picture: Picture, font: Font) {
  picture.fill(@line, ink)
  font.write(edit picture, @lettering.left, @lettering.top, @label, ink)
}
