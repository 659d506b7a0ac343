// Draws the plane in false color, with a contour line at each whole stop, its marked points,
// rulers and a legend.
import shading
import ./area { Area, Pixel }
import ./bands { Scale }
import ./exposure { Camera }
import ./geometry { Meter }
import ./grid { Grid, Resolution }
import ./layout { Layout }
import ./legend
import ./markers { Marker }
import ./picture { Picture }
import ./setup { Point, Setup }

const paper = shading.srgb(0x17181c)
const ink = shading.srgb(0xe6e6e6)
const contour_shade: F32 = 0.15

pub fn draw(setup: Setup, camera: Camera, resolution: Resolution) -> Picture {
  // The cells that are drawn were metered from this setup, for this camera.
  claim before draw_cells(_, _, drawn, _) {
    any Grid.of(metered, _, used) returned cells {
      identical(metered, setup) and identical(used, camera) and identical(cells, drawn)
    }
  }

  // The cells and the legend share one scale, and the f-stop at every marked spot is on it.
  claim before draw_cells(_, _, _, used) {
    any legend.rows(keyed, _, _) returned _ { keyed == used }
  }

  claim before draw_cells(_, _, _, used) {
    every point in setup.points {
      if reading_at(point, setup, camera) is some(thirds) { used.shows(thirds) }
    }
  }

  grid = Grid.of(setup, resolution, camera)

  // If no cell has light, any scale will do.
  (dimmest, brightest) = grid.extremes() else (0, 0)
  scale = Scale.covering(dimmest, brightest, marked_readings(setup, camera))
  key = legend.rows(scale, dimmest, brightest)

  title = "{camera}"
  layout = Layout(grid, resolution, title, key)
  font = layout.font
  var picture = Picture(layout.width, layout.height, paper)
  font.write(edit picture, layout.title.x, layout.title.y, title, ink)
  draw_cells(edit picture, layout.cells, grid, scale)
  for mark in layout.marks { mark.draw(edit picture, font, ink) }
  legend.draw(edit picture, layout.legend.x, layout.legend.y, key, font, ink)

  // The points' numbers keep clear of the rulers.
  rulers = layout.marks.flat_map(mark => [mark.line, mark.lettering])
  marked = setup.points.map(point => marker_for(point, layout.cells, grid))
  markers.draw(edit picture, marked, layout.room_for_numbers, rulers, font, paper)
  picture
}

fn marked_readings(setup: Setup, camera: Camera) -> List<Int> {
  claim every point in setup.points {
    if reading_at(point, setup, camera) is some(thirds) { result.has(thirds) }
  }

  setup.points.filter_map(point => reading_at(point, setup, camera))
}

// The map shows the plane, so it's colored as if every point lay flat.
fn reading_at(point: Point, setup: Setup, camera: Camera) -> Int? {
  camera.thirds(setup.lux_at(Meter.flat(point.spot()), camera.shutter))
}

fn draw_cells(edit picture: Picture, cells: Area, grid: Grid, scale: Scale) {
  picture.fill(cells.grown(1), ink * 0.2)
  for row in 0..grid.rows {
    for column in 0..grid.columns {
      color = scale.color(grid.thirds(column, row))
      shade = if is_on_contour(grid, scale, column, row) { contour_shade } else { 1.0 }
      picture.fill(Pixel { x: cells.left + column, y: cells.top + row }.area(), color * shade)
    }
  }
}

// A cell is on a contour if the cell to its right, or the one below it, is in another band.
fn is_on_contour(grid: Grid, scale: Scale, column: Int, row: Int) -> Bool {
  band = scale.band(grid.thirds(column, row))
  (column + 1 < grid.columns and scale.band(grid.thirds(column + 1, row)) != band)
    or (row + 1 < grid.rows and scale.band(grid.thirds(column, row + 1)) != band)
}

fn marker_for(point: Point, cells: Area, grid: Grid) -> Marker {
  middle = Pixel {
    x: cells.left + grid.column_at(point.spot().x),
    y: cells.top + grid.row_at(point.spot().y),
  }

  Marker { middle, symbol: if point.is_written_flat() { :cross } else { :ring } }
}
