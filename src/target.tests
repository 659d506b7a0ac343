import ./samples { portrait, shutter_speed }

fn labeled(label: Str) -> FStop { FStop.read(label) else panic("it's a label") }

test "every light moves by the same amount" {
  expect advice(labeled("f/11"), portrait(), Camera {}) == """
    light   power for f/11 at left cheek
    key     1/4+1/3
    fill    1/16+2/3
    accent  1/64+1/3

    """
}

test "with the advised settings, the point meters at the target" {
  wanted = FStop { thirds: each(11..=26) }
  var setup = portrait()
  lines = advice(wanted, setup, Camera {}).lines()
  for i, edit light in setup.lights {
    light.power = Power.read(lines[i + 1].cut_last(' ').1 else "") else panic("it's in range")
  }

  lux = setup.lux_at(setup.points[0].meter(), exposure.usual_shutter)
  expect Camera {}.suggestion(lux) == "{wanted}"
}

test "the advised settings meet the target with any camera, for flashes mixed with steady lights" {
  shutter = shutter_speed(each("1/250", "1/30"))
  camera = Camera { iso: each(50, 320), shutter }
  wanted = FStop { thirds: each(19..=21) }
  var setup = portrait()
  setup.lights[1].output = :candela(each(1000.0, 100_000.0))
  lines = advice(wanted, setup, camera).lines()
  for i, edit light in setup.lights {
    light.power = Power.read(lines[i + 1].cut_last(' ').1 else "") else panic("it's in range")
  }

  expect camera.suggestion(setup.lux_at(setup.points[0].meter(), shutter)) == "{wanted}"
}

expect setting(0) == "1/1"
expect setting(1) == "out of range: 0.3 stops over full power"
expect setting(-27) == "1/512"
expect setting(-32) == "out of range: 1.7 stops under 1/512"

test "a target needs a point that has light" {
  setup = portrait()
  expect advice(labeled("f/8"), Setup { ..setup, points: [] }, Camera {}) fails :no_point
  expect advice(labeled("f/8"), Setup { ..setup, lights: [] }, Camera {}) fails :no_light
}
