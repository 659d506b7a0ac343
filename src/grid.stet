// The subject plane, cut into cells that are each metered at their middle.
import parallel
import vectors { vec2 }
import ./checked_math
import ./exposure { Camera }
import ./geometry { Meter, Spot }
import ./illuminance { Source }
import ./setup { Plane, Setup }

const most_cells = 4000

// How many cells there are along the plane's longer side, and along either side.
pub type Resolution = Int where 100 <= it <= most_cells
pub type Cells = Int where 1 <= it <= most_cells

// Column 0 is on the left, and row 0 is at the top.
pub type Grid {
  pub readonly plane: Plane,
  pub readonly columns: Cells,
  pub readonly rows: Cells,
  readings: List<i16?>,  // Row by row. The logarithm of any float fits, even in thirds.
}

pub fn Grid.of(setup: Setup, resolution: Resolution, camera: Camera) -> Grid {
  claim identical(result.plane, setup.plane)

  // Each cell has the f-stop that the setup gives at its middle.
  claim every row in 0..result.rows {
    every column in 0..result.columns {
      if setup.lux_at(Meter.flat(result.spot(column, row)), camera.shutter) returns lux {
        result.thirds(column, row) == camera.thirds(lux)
      }
    }
  }

  Grid(setup.plane, resolution, setup.sources(camera.shutter), camera)
}

pub fn Grid.new(plane: Plane, resolution: Resolution, sources: [Source], camera: Camera) -> Grid {
  claim identical(result.plane, plane)

  // Each cell has the f-stop that all of the lights give at its middle.
  claim every row in 0..result.rows {
    every column in 0..result.columns {
      result.thirds(column, row)
        == camera.thirds(illuminance.total(sources, Meter.flat(result.spot(column, row))))
    }
  }

  longer = max(plane.width(), plane.height())
  columns = (plane.width() / longer * F64(resolution)).round().to_int_clamped(1, resolution)
  rows = (plane.height() / longer * F64(resolution)).round().to_int_clamped(1, resolution)

  var grid = Grid { plane, columns, rows, readings: [] }
  grid.readings = parallel.filled_by(columns * rows, cell => grid.meter(cell, sources, camera))
  grid
}

fn Grid.meter(self, cell: Int, sources: [Source], camera: Camera) -> i16? {
  proved require 0 <= cell < @columns * @rows
  claim never panics except [checked_math.library_fault]

  lux = illuminance.total(sources, Meter.flat(@spot(cell % @columns, cell / @columns)))
  camera.thirds(lux).map(thirds => i16(thirds))
}

// Returns the middle of a cell.
pub fn Grid.spot(self, column: Int, row: Int) -> Spot {
  require 0 <= column < @columns, 0 <= row < @rows

  // The type says this too, but the proofs above only find it here.
  claim result.x.abs() <= 1e4 and result.y.abs() <= 1e4
  claim never panics

  vec2(
    @plane.left + @plane.width() * (F64(column) + 0.5) / F64(@columns),
    @plane.top - @plane.height() * (F64(row) + 0.5) / F64(@rows),
  )
}

// These return the cell that a place is in. The plane's edges belong to its outermost cells.
pub fn Grid.column_at(self, x: F64) -> Int {
  ((x - @plane.left) / @plane.width() * F64(@columns)).floor().to_int_clamped(0, @columns - 1)
}

pub fn Grid.row_at(self, y: F64) -> Int {
  ((@plane.top - y) / @plane.height() * F64(@rows)).floor().to_int_clamped(0, @rows - 1)
}

// Returns a cell's f-stop in third stops, or none if it has no light.
pub fn Grid.thirds(self, column: Int, row: Int) -> Int? {
  require 0 <= column < @columns, 0 <= row < @rows

  @readings[row * @columns + column].map(thirds => Int(thirds))
}

// Returns the dimmest and the brightest reading of the cells that have light, if any do.
pub fn Grid.extremes(self) -> (Int, Int)? {
  lit = @readings.filter_map(reading => reading)
  (Int(try lit.min()), Int(try lit.max()))
}

// Adding a light to a setup never lowers the light that's metered for a cell of its map. So it
// never lowers the cell's f-stop, as long as `log2` keeps the two amounts in order. Only the
// prover uses this. It isn't a `proof fn` because a proof can suppose that code's own calls return.
pub fn adding_a_light_never_darkens_a_cell(
  fewer: Setup,
  more: Setup,
  at: Size,
  resolution: Resolution,
  camera: Camera,
  column: Size,
  row: Size,
) -> ProofOnly<Bool> {
  proved require setup.adds_a_light(fewer, more, at), identical(fewer.plane, more.plane)
  claim result

  before = Grid.of(fewer, resolution, camera)
  after = Grid.of(more, resolution, camera)
  if after.columns != before.columns or after.rows != before.rows { return proof_only(false) }
  if column >= before.columns or row >= before.rows { return proof_only(true) }

  meter = Meter.flat(before.spot(column, row))
  prove identical(Meter.flat(after.spot(column, row)), meter)
  old_lux = fewer.lux_at(meter, camera.shutter)
  new_lux = more.lux_at(meter, camera.shutter)
  proof setup.adding_a_light_never_darkens(fewer, more, at, camera.shutter, meter)

  (old_reading, new_reading) = (camera.thirds(old_lux), camera.thirds(new_lux))
  (old_cell, new_cell) = (before.thirds(column, row), after.thirds(column, row))
  prove old_cell == old_reading and new_cell == new_reading
  proof exposure.more_light_never_reads_lower(camera, old_lux, new_lux)
  proof_only(
    old_lux <= new_lux
      and if exposure.log2_keeps_order(old_lux, new_lux) {
        exposure.is_in_order(old_cell, new_cell)
      }
  )
}
