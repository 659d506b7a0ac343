import shading { Rgb }
import vectors { vec2 }

const portrait: [u8] = embed "../examples/portrait.json"

fn channels(color: Rgb) -> List<u8> { copy color.opaque().to_packed().le_bytes()[..3] }

test "each pixel has the color of the f-stop at its place, or is on a contour" {
  studio = setup.parse(portrait)
  camera = Camera { iso: 200 }
  sources = studio.sources(camera.shutter)
  scale = scale_for(Grid(studio.plane, 150, sources, camera), studio, sources, camera)
  picture = draw(studio, camera, 150)

  // The plane is 3 by 2.2 meters, so a cell is 2 cm.
  var on_contours = 0
  for y in 0..110 {
    for x in 0..150 {
      spot = vec2(-1.49 + 0.02 * F64(x), 2.39 - 0.02 * F64(y))
      [here, right, below] = [spot, spot + vec2(0.02, 0.0), spot - vec2(0.0, 0.02)].map(
        place => camera.thirds(illuminance.total(sources, place))
      ) else panic("there are 3")
      var color = scale.color(here)
      if (x < 149 and scale.band(right) != scale.band(here))
          or (y < 109 and scale.band(below) != scale.band(here)) {
        color = color * contour_shade
        on_contours += 1
      }

      expect picture.pixel(x, y) == channels(color)
    }
  }

  expect on_contours > 0
}

test "a plane with no light is black" {
  picture = draw(Setup { ..setup.parse(portrait), lights: [] }, Camera {}, 100)
  expect picture.pixel(10, 10) == [0, 0, 0]
}
