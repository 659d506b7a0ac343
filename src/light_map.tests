import shading { Rgb }
import vectors { vec2 }
import ./illuminance

const portrait: [u8] = embed "../examples/portrait.json"

fn channels(color: Rgb) -> List<u8> { copy color.opaque().to_packed().le_bytes()[..3] }

test "each pixel has the color of the f-stop at its place, or is on a contour" {
  studio = Setup { ..setup.parse(portrait), points: [] }
  camera = Camera { iso: 200 }
  sources = studio.sources(camera.shutter)
  (dimmest, brightest) = Grid(studio.plane, 150, sources, camera).extremes() else panic("it's lit")
  scale = Scale.covering(dimmest, brightest, [])
  frame = frame_for(setup.parse(portrait).plane, 150)
  picture = draw(studio, camera, 150)

  // The plane is 3 by 2.2 meters, so a cell is 2 cm.
  var on_contours = 0
  for y in 0..110 {
    for x in 0..150 {
      spot = vec2(-1.49 + 0.02 * F64(x), 2.39 - 0.02 * F64(y))
      [here, right, below] = [spot, spot + vec2(0.02, 0.0), spot - vec2(0.0, 0.02)].map(
        place => camera.thirds(illuminance.total(sources, place))
      ) else panic("there are 3")
      var color = scale.color(here)
      if (x < 149 and scale.band(right) != scale.band(here))
          or (y < 109 and scale.band(below) != scale.band(here)) {
        color = color * contour_shade
        on_contours += 1
      }

      expect picture.pixel(frame.left + x, frame.top + y) == channels(color)
    }
  }

  expect on_contours > 0
}

test "a plane with no light is black" {
  picture = draw(Setup { ..setup.parse(portrait), lights: [] }, Camera {}, 100)
  frame = frame_for(setup.parse(portrait).plane, 100)
  expect picture.pixel(frame.left + 10, frame.top + 10) == [0, 0, 0]
}

test "a marked point gets a white cross at its place" {
  point = Point { name: "ear", position: [0.51, 1.99] }
  picture = draw(Setup { ..setup.parse(portrait), points: [point] }, Camera {}, 150)
  frame = frame_for(setup.parse(portrait).plane, 150)
  (x, y) = each((100, 20), (97, 20), (103, 20), (100, 17), (100, 23))
  expect picture.pixel(frame.left + x, frame.top + y) == [255, 255, 255]
}

test "the rulers' ticks are at their distances" {
  studio = setup.parse(portrait)
  picture = draw(studio, Camera {}, 150)
  frame = frame_for(studio.plane, 150)
  expect picture.pixel(frame.left + each(25, 75, 125), frame.top + 111) == channels(ink)
  expect frame.up.map(tick => tick.label) == ["1m", "2m"]
  expect picture.pixel(frame.left - 2, frame.top + 70) == channels(ink)
}

test "any setup can be drawn" (plane: Plane, lights: [setup.Light; 2], iso: exposure.Iso) {
  corner = Point { name: "corner", position: [plane.right, plane.bottom] }
  picture = draw(Setup { plane, lights, points: [corner] }, Camera { iso }, 100)
  expect max(picture.width, picture.height) > 100
}
