import ./samples { shutter_speed, strobe }

const wall = Plane { left: -1.0, right: 3.0, bottom: 0.0, top: 2.0 }

// A light a meter from the wall, which gives f/8 straight ahead.
fn lamp_at(x: geometry.Coordinate, y: geometry.Coordinate) -> Source {
  strobe([x, y, 1.0], :candela(20_000.0), diameter: 0.01).source(exposure.usual_shutter)
}

test "cells are square, and cover the plane from its top left" {
  grid = Grid(wall, 200, [], Camera {})
  expect (grid.columns, grid.rows) == (200, 100)
  expect (grid.spot(0, 0) - vec2(-0.99, 1.99)).length() < 1e-12
  expect (grid.spot(199, 99) - vec2(2.99, 0.01)).length() < 1e-12
  expect (grid.column_at(-1.0), grid.row_at(2.0)) == (0, 0)
  expect (grid.column_at(3.0), grid.row_at(0.0)) == (199, 99)
  expect (grid.column_at(0.01), grid.row_at(0.49)) == (50, 75)
  expect grid.extremes() is none
}

test "a sliver of a plane still has a cell across it" {
  grid = Grid(Plane { left: 0.0, right: 0.001, bottom: -1000.0, top: 1000.0 }, 100, [], Camera {})
  expect (grid.columns, grid.rows) == (1, 100)
}

test "the brightest cell is under the light" {
  grid = Grid(wall, 200, [lamp_at(0.01, 1.49)], Camera {})
  expect grid.thirds(50, 25) == 18  // f/8

  // The far corner's distance squared is 12.07, and with both cosines that costs 7.2 stops.
  expect grid.thirds(199, 99) == -4
  expect grid.extremes() == (-4, 18)
}

test "a cell adds up every light, however many there are" {
  source = lamp_at(0.02, 1.5)
  stops = each(0..=6)
  expect Grid(wall, 100, List.filled(1 << stops, source), Camera {}).thirds(25, 12)
    == 18 + 3 * stops
}

test "the most light that a setup can give, and the least, are metered" {
  shutter = shutter_speed(each("1/1000000", "1000000"))
  z = each(5e-324, 2e-9, 1000.0)
  output = each(setup.Output.guide_number(10_000.0), setup.Output.candela(1e-300))
  var light = strobe([1000.0, -1000.0, z], output, diameter: each(0.001, 100.0))
  light.aim.pan = each(0.0, -89.99999999999999)

  corner = Plane { left: 999.998, right: 1000.0, bottom: -1000.0, top: -999.9 }
  camera = Camera { iso: 10_000_000, shutter }
  is_edge_on = z == 5e-324 and light.aim.pan == 0.0
  expect (Grid(corner, 100, [light.source(shutter)], camera).extremes() is none) == is_edge_on
}
