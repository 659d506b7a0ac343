import vectors { vec2 }
import ./f_stop
import ./font { Font }
import ./geometry
import ./illuminance
import ./pixels { channels, pixels_of, places_of, text_at }
import ./report
import ./ruler { Rulers }
import ./samples { lamp, portrait, shutter_speed, strobe }
import ./setup { Light, Plane }

// The cells, the rulers and the font are the same whatever the lights, the title and the legend.
fn layout_for(plane: Plane, resolution: Resolution) -> Layout {
  Layout(Grid(plane, resolution, [], Camera {}), resolution, "", [])
}

test "each pixel has the color of the f-stop at its place, or is on a contour" {
  setup = Setup { ..portrait(), points: [] }
  camera = Camera { iso: 200 }
  sources = setup.sources(camera.shutter)
  (dimmest, brightest) = Grid(setup.plane, 150, sources, camera).extremes() else panic("it's lit")
  scale = Scale.covering(dimmest, brightest, [])
  layout = layout_for(portrait().plane, 150)
  picture = draw(setup, camera, 150)

  // The plane is 3 by 2.2 meters, so a cell is 2 cm.
  var on_contours = 0
  for y in 0..110 {
    for x in 0..150 {
      spot = vec2(-1.49 + 0.02 * F64(x), 2.39 - 0.02 * F64(y))
      [here, right, below] = [spot, spot + vec2(0.02, 0.0), spot - vec2(0.0, 0.02)].map(
        place => camera.thirds(illuminance.total(sources, Meter.flat(place)))
      ) else panic("there are 3")
      var color = scale.color(here)
      if (x < 149 and scale.band(right) != scale.band(here))
          or (y < 109 and scale.band(below) != scale.band(here)) {
        color = color * contour_shade
        on_contours += 1
      }

      expect picture.pixel(layout.cells.left + x, layout.cells.top + y) == channels(color)
    }
  }

  expect on_contours > 0
}

test "a plane with no light is black" {
  picture = draw(Setup { ..portrait(), lights: [] }, Camera {}, 100)
  layout = layout_for(portrait().plane, 100)
  expect picture.pixel(layout.cells.left + 10, layout.cells.top + 10) == [0, 0, 0]
}

test "a marked point gets a white cross at its place" {
  point = Point { name: "ear", position: [0.51, 1.99] }
  picture = draw(Setup { ..portrait(), points: [point] }, Camera {}, 150)
  layout = layout_for(portrait().plane, 150)
  (x, y) = each((100, 20), (97, 20), (103, 20), (100, 17), (100, 23))
  expect picture.pixel(layout.cells.left + x, layout.cells.top + y) == [255, 255, 255]
}

test "the rulers' ticks are at their distances" {
  setup = portrait()
  picture = draw(setup, Camera {}, 150)
  layout = layout_for(setup.plane, 150)
  expect picture.pixel(layout.cells.left + each(25, 75, 125), layout.cells.top + 111)
    == channels(ink)
  expect Rulers(setup.plane, 150, layout.font).up.map(tick => tick.label) == ["1m", "2m"]
  expect picture.pixel(layout.cells.left - 2, layout.cells.top + 70) == channels(ink)
}

test "any setup can be drawn" (plane: Plane, lights: [Light; 2], iso: exposure.Iso) {
  corner = Point { name: "corner", position: [plane.right, plane.bottom] }
  picture = draw(Setup { plane, lights, points: [corner] }, Camera { iso }, 100)
  expect max(picture.width, picture.height) > 100
}

// Returns what each color means by the legend in a map that's 100 cells wide.
fn key_in(picture: Picture, layout: Layout) -> Map<List<u8>, Text> {
  left = layout.cells.left + 118
  var key = Map<List<u8>, Text>()
  for top in layout.cells.top..picture.height - 10 by 13 {
    label = text_at(picture, left + 34, top + 1, layout.font, ink)
    if label.is_empty() { break }
    for third, suffix in ["", "+1/3", "+2/3"] {
      meaning = if label.starts_with("f/") { "{label}{suffix}" } else { label }
      key[copy picture.pixel(left + 10 * third + 5, top + 5)] = meaning
    }
  }

  key
}

// The example, with each light in three places and one of them edge-on, so that some of the plane
// has no light and some is off the scale.
fn crowded() -> Setup {
  var setup = Setup { ..portrait(), points: [] }
  setup.lights = setup.lights.flat_map(light => [0.0, 0.2, 0.4].map(shift => Light {
    ..light,
    position: [light.position[0] / 2.0 + shift, light.position[1], light.position[2]],
    aim: geometry.Aim { pan: 90.0 },
  }))

  setup
}

test "each cell's color, looked up in the legend, is the f-stop that the report gives there" {
  setup = each(Setup { ..portrait(), points: [] }, crowded())
  camera = Camera { iso: each(1, 400, 1_000_000) }
  picture = draw(setup, camera, 100)
  layout = layout_for(setup.plane, 100)
  key = key_in(picture, layout)
  stops = key.values().filter_map(meaning => f_stop.parse(meaning))
  (lowest, highest) =
    (stops.min() else panic("it has stops"), stops.max() else panic("it has stops"))

  // The plane is 3 by 2.2 meters, so it has 100 columns and 73 rows.
  var looked_up = 0
  for y in 0..73 by 6 {
    for x in 0..100 by 7 {
      // A contour line's colors aren't in the legend.
      meaning = key.get(picture.pixel(layout.cells.left + x, layout.cells.top + y)) else continue
      looked_up += 1
      position: [geometry.Coordinate; 2] = [
        -1.485 + 0.03 * F64(x),
        2.4 - 2.2 * (F64(y) + 0.5) / 73.0,
      ]
      marked = Setup { ..setup, points: [Point { name: "here", position }] }
      thirds = camera.thirds(marked.lux_at(marked.points[0].meter(), camera.shutter))
      match meaning {
        "none" => expect thirds is none
        "less" => expect thirds is some(dim) and dim < lowest
        "more" => expect thirds is some(bright) and bright > highest
        else => expect report.text(marked, camera).contains(" {meaning} ")
      }
    }
  }

  expect looked_up >= 130  // Of 195.
}

// At 3 m from the spot under the lamp, the distance and the cosines cost 6.6 stops, and at 7 m they
// cost 11.3.
test "the legend runs down to a marked point that's past the usual 8 stops" {
  (x, dimmest) = each((3.0, "f/2.8"), (7.0, "f/0.7"))
  setup = Setup {
    ..lamp(),
    plane: Plane { left: -0.05, right: 9.95, bottom: -0.05, top: 4.95 },
    points: [
      Point { name: "near", position: [0.0, 0.0] },
      Point { name: "far", position: [x, 0.0] },
    ],
  }

  picture = draw(setup, Camera { iso: 10_000 }, 100)
  labels =
    key_in(picture, layout_for(setup.plane, 100)).values().filter(label => not label.has('+'))
  expect labels[0] == "f/32"
  expect labels.last_items(3) == [dimmest, "less", "none"]
}

test "the title names the camera, and fits over a narrow plane" {
  shutter = shutter_speed("1/30")
  narrow = Plane { left: 0.0, right: 0.01, bottom: -1.0, top: 1.0 }
  (resolution, dot) = each((100, 1), (501, 2))
  setup = Setup { ..lamp(), plane: narrow, points: [] }
  picture = draw(setup, Camera { iso: 3200, shutter }, resolution)
  expect text_at(picture, layout_for(narrow, resolution).cells.left, 8 * dot, Font { dot }, ink)
    == "IS0 3200, 1/30 s"
}

test "each marked point has its number in the report over it" {
  places: [[geometry.Coordinate; 2]] = [[0.51, 1.99], [-0.99, 0.99], [0.01, 0.49]]
  setup = Setup { ..portrait(), points: places.map(position => Point { name: "a", position }) }

  picture = draw(setup, Camera {}, 150)
  layout = layout_for(setup.plane, 150)
  for (number, x, y) in [("1", 100, 20), ("2", 25, 70), ("3", 75, 95)] {
    expect text_at(
      picture,
      layout.cells.left + x - 2,
      layout.cells.top + y - 14,
      layout.font,
      shading.white,
    ) == number
  }
}

test "each tick has its own distance beside it" {
  setup = portrait()
  picture = draw(setup, Camera {}, 150)
  Layout { cells: Area { left, top, .. }, font, .. } = layout_for(setup.plane, 150)
  for (label, x) in [("-1m", 17), ("0m", 70), ("1m", 120)] {
    expect text_at(picture, left + x, top + 116, font, ink).words().first() == label
  }

  for (label, y) in [("2m", 16), ("1m", 67)] {
    expect text_at(picture, left - 17, top + y, font, ink) == label
  }
}

// The example's plane with these points, and no lights, which makes it quick to draw.
fn marked_at(places: [[geometry.Coordinate; 2]]) -> Setup {
  points = places.map(position => Point { name: "a", position })
  Setup { ..portrait(), lights: [], points }
}

test "a forehead, a nose and a chin each have a cross and a number" {
  setup = marked_at([[0.001, 1.701], [0.001, 1.621], [0.001, 1.541]])
  picture = draw(setup, Camera {}, 800)
  Layout { cells: Area { left, top, .. }, font, .. } = layout_for(setup.plane, 800)
  for (number, y) in [("1", 186), ("2", 207), ("3", 229)] {
    expect (number, places_of(picture, number, font, shading.white).size) == (number, 1)
    for x in 393..=407 { expect picture.pixel(left + x, top + y) == [255, 255, 255] }
  }
}

test "two points side by side don't share one number, or read as 12" {
  picture = draw(marked_at([[-0.08, 1.6], [each(-0.08, -0.05, 0.08), 1.6]]), Camera {}, 100)
  expect places_of(picture, each("1", "2"), Font { dot: 1 }, shading.white).size == 1
}

test "a point on the top edge leaves the title alone" {
  setup = marked_at([[-0.7, 2.4]])
  picture = draw(setup, Camera {}, 100)
  Layout { cells: Area { left, .. }, font, .. } = layout_for(setup.plane, 100)
  expect text_at(picture, left, 8, font, ink) == "IS0 100, 1/125 s"
  expect places_of(picture, "1", font, shading.white).size == 1
}

fn Pixel.distance(self, other: Pixel) -> F64 {
  F64((@x - other.x).pow(2) + (@y - other.y).pow(2)).sqrt()
}

// Checks all that a reader needs of a map's marked points, wherever their numbers are put.
fn expect_readable_points(setup: Setup, resolution: Resolution) {
  picture = draw(setup, Camera {}, resolution)
  Layout { cells: Area { left, top, .. }, font, .. } = layout_for(setup.plane, resolution)
  grid = Grid(setup.plane, resolution, [], Camera {})
  crosses = setup.points.map(point => {
    Pixel { x: left + grid.column_at(point.position[0]), y: top + grid.row_at(point.position[1]) }
  })

  // The title, the rulers and the legend are as they'd be with no points. Only a cross, which has
  // to be where it is, may cover some of a tick.
  inked = pixels_of(picture, ink)
  for (x, y) in pixels_of(draw(Setup { ..setup, points: [] }, Camera {}, resolution), ink) {
    expect inked.has((x, y))
      or crosses.any(cross => max((x - cross.x).abs(), (y - cross.y).abs()) <= 4 * font.dot)
  }

  // Every cross is whole.
  var white = pixels_of(picture, shading.white)
  half = font.dot / 2
  var in_crosses = Set<(Int, Int)>()
  for cross in crosses {
    for along in -3 * font.dot - half..=3 * font.dot + half {
      for aside in -half..=half {
        in_crosses.extend([(cross.x + along, cross.y + aside), (cross.x + aside, cross.y + along)])
      }
    }
  }

  expect white.has_all(in_crosses)
  white = white.difference(in_crosses)

  // A number is shown once, by its own cross and no nearer to another. Only a crowd may lose one.
  for i, own in crosses {
    number = "{i + 1}"
    places = places_of(picture, number, font, shading.white)
    neighbors = crosses.count(cross => cross.distance(own) < F64(30 * font.dot)) - 1
    expect places.size == 1 or (places.is_empty() and neighbors > 0)
    (x, y) = places.first() else continue

    middle = Pixel { x: x + font.width(number) / 2, y: y + font.height() / 2 }
    expect own.distance(middle) <= F64(20 * font.dot)
    expect crosses.all(cross => cross.distance(middle) >= own.distance(middle))
    white.retain(((white_x, white_y)) => {
      not (x <= white_x < x + font.width(number) and y <= white_y < y + font.height())
    })
  }

  // No scrap of a number is left to be misread.
  expect white.is_empty()
}

// How far across the plane a point is. The steps are few, so that points often crowd each other.
type Step = Int where 0 <= it <= 24
type Steps = List<(Step, Step)> where it.size <= 14

fn marked_by_steps(plane: Plane, steps: [(Step, Step)]) -> Setup {
  points = steps.map(((across, down)) => Point {
    name: "a",
    position: [
      min(plane.left + plane.width() * F64(across) / 24.0, plane.right),
      max(plane.top - plane.height() * F64(down) / 24.0, plane.bottom),
    ],
  })

  Setup { plane, lights: [], points }
}

test "any marked points can be told apart, and hide nothing" (plane: Plane, steps: Steps) {
  expect_readable_points(marked_by_steps(plane, steps), 100)
  expect_readable_points(marked_by_steps(portrait().plane, steps), 100)
}

test "points in each corner and in a tight row can be told apart, in larger lettering" {
  corners: List<(Step, Step)> = [(0, 0), (24, 0), (0, 24), (24, 24)]
  steps = corners + List.filled_by(8, i => (Step(5 + i), Step(i % 2)))
  plane = Plane { left: 0.0, right: 2.0, bottom: each(0.5, 0.999), top: 1.0 }
  expect_readable_points(marked_by_steps(plane, steps), 501)
}

test "a crowd of points can be told apart, in the middle or against any edge" {
  (across, down, columns) = (each(0, 10, 21), each(0, 10, 21), each(3, 4))
  steps = List.filled_by(12, i => (Step(across + i % columns), Step(down + i / columns)))
  order = each(steps, steps.reversed())
  expect_readable_points(marked_by_steps(portrait().plane, order), 100)
}

test "a long number doesn't run off a map that has no ticks to widen its margin" {
  steps = List.filled_by(12, i => (Step(if i < 9 { 12 } else { 0 }), Step(12)))
  plane = Plane { left: 0.02, right: 0.48, bottom: 0.02, top: 0.48 }
  expect layout_for(plane, 100).marks.is_empty()
  expect_readable_points(marked_by_steps(plane, steps), 100)
}

// A light at the plane's top left corner, which fades through enough stops to make a long legend.
fn lit_from_the_corner(plane: Plane) -> Setup {
  side = max(plane.width(), plane.height())
  light = strobe([plane.left, plane.top, side / 20.0], :candela(100.0 * side * side))
  Setup { plane, lights: [light] }
}

test "the legend of a low, wide plane leaves the ruler's last label alone" {
  setup = lit_from_the_corner(Plane { left: -1.035, right: -1.005, bottom: 1.6, top: 1.603 })
  expect places_of(draw(setup, Camera {}, 800), "-1.005m", Font { dot: 2 }, ink).size == 1
}

// The edge of a strip, in millimeters. A round one has a tick, and a far one has a long label.
type Edge = Int where -999_000 <= it <= 999_000
type StripWidth = Int where 2 <= it <= 40

test "on any plane, the title and every tick's label stand whole and apart" (
  any_plane: Plane,
  right: Edge,
  width: StripWidth,
) {
  strip = Plane {
    left: F64(right - width) / 1000.0,
    right: F64(right) / 1000.0,
    bottom: 0.0,
    top: 0.001,
  }

  for plane in [any_plane, strip] {
    picture = draw(lit_from_the_corner(plane), Camera {}, 100)
    layout = layout_for(plane, 100)
    texts = layout.marks.map(mark => mark.label) + ["ISO 100, 1/125 s"]
    for text in texts {
      expect places_of(picture, text, layout.font, ink).size >= texts.count(other => other == text)
    }
  }
}

test "the title shows a shutter speed that has a capital E" {
  shutter = shutter_speed("1E-2")
  picture = draw(lamp(), Camera { shutter }, 100)
  expect text_at(picture, layout_for(lamp().plane, 100).cells.left, 8, Font { dot: 1 }, ink)
    .ends_with("-2 s")
}

test "a point that stands out or turns gets a ring in place of its cross" {
  (z, pan, tilt, is_ring) = each(
    (0.0, 0.0, 0.0, false),
    (-0.0, -0.0, -0.0, false),
    (0.001, 0.0, 0.0, true),
    (0.0, -1.0, 0.0, true),
    (0.0, 360.0, 0.0, true),
    (0.0, 0.0, 1.0, true),
  )

  point = Point { name: "ear", position: [0.51, 1.99, z], facing: geometry.Aim { pan, tilt } }
  picture = draw(Setup { ..portrait(), points: [point] }, Camera {}, 150)
  Layout { cells: Area { left, top, .. }, font, .. } = layout_for(portrait().plane, 150)
  white = pixels_of(picture, shading.white)
  rows = List.filled_by(7, y => {
    List
      .filled_by(7, x => if white.has((left + 97 + x, top + 17 + y)) { "#" } else { "." })
      .join("")
  })

  expect rows.join(" ")
    == if is_ring {
      "..###.. .#...#. #.....# #.....# #.....# .#...#. ..###.."
    } else {
      "...#... ...#... ...#... ####### ...#... ...#... ...#..."
    }

  expect text_at(picture, left + 98, top + 6, font, shading.white) == "1"
}

// Either reading would change the scale, if it were the point's own that counted.
test "apart from its ring, a point leaves the map as it would be if it lay flat" {
  (x, z) = each((7.0, 0.9), (0.0, 0.95))
  (resolution, dot) = each((100, 1), (501, 2))
  plane = Plane { left: -0.05, right: 9.95, bottom: -0.05, top: 0.95 }
  point = Point { name: "a", position: [x, 0.0] }
  turned = Point { ..point, position: [x, 0.0, z], facing: geometry.Aim { pan: -30.0 } }
  [flat, ringed] = [point, turned].map(marked => {
    draw(Setup { ..lamp(), plane, points: [marked] }, Camera { iso: 10_000 }, resolution)
  }) else panic("there are 2")

  expect (ringed.width, ringed.height) == (flat.width, flat.height)
  expect ringed.ppm() != flat.ppm()
  layout = layout_for(plane, resolution)
  grid = Grid(plane, resolution, [], Camera {})
  (middle_x, middle_y) =
    (layout.cells.left + grid.column_at(x), layout.cells.top + grid.row_at(0.0))
  for row in 0..flat.height {
    for column in 0..flat.width {
      expect ringed.pixel(column, row) == flat.pixel(column, row)
        or max((column - middle_x).abs(), (row - middle_y).abs()) <= 4 * dot
    }
  }
}
