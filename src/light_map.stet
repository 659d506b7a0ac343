// Draws the plane in false color, with a contour line at each whole stop.
import shading
import ./bands { Scale }
import ./exposure { Camera }
import ./grid { Grid, Resolution }
import ./illuminance { Source }
import ./picture { Picture }
import ./setup { Setup }

const contour_shade: F32 = 0.15

pub fn draw(setup: Setup, camera: Camera, resolution: Resolution) -> Picture {
  sources = setup.sources(camera.shutter)
  grid = Grid(setup.plane, resolution, sources, camera)
  scale = scale_for(grid, setup, sources, camera)

  var picture = Picture(grid.columns, grid.rows, shading.black)
  draw_cells(edit picture, grid, scale)
  picture
}

fn scale_for(grid: Grid, setup: Setup, sources: [Source], camera: Camera) -> Scale {
  marked = setup.points.filter_map(point => camera.thirds(illuminance.total(sources, point.spot())))

  // If no cell has light, any scale will do.
  (dimmest, brightest) = grid.extremes() else (0, 0)
  Scale.covering(dimmest, brightest, marked)
}

fn draw_cells(edit picture: Picture, grid: Grid, scale: Scale) {
  for row in 0..grid.rows {
    for column in 0..grid.columns {
      color = scale.color(grid.thirds(column, row))
      shade = if is_on_contour(grid, scale, column, row) { contour_shade } else { 1.0 }
      picture.fill(column, row, 1, 1, color * shade)
    }
  }
}

// A cell is on a contour if the cell to its right, or the one below it, is in another band.
fn is_on_contour(grid: Grid, scale: Scale, column: Int, row: Int) -> Bool {
  band = scale.band(grid.thirds(column, row))
  (column + 1 < grid.columns and scale.band(grid.thirds(column + 1, row)) != band)
    or (row + 1 < grid.rows and scale.band(grid.thirds(column, row + 1)) != band)
}
