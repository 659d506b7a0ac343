import ./samples { shutter_speed }

fn ev(camera: Camera, lux: Lux) -> F64 { camera.exposure_value(lux) else panic("there's light") }

test "exposure values match a meter's table" {
  expect ev(Camera {}, 2.5).is_near(0.0, 1e-12)
  expect ev(Camera {}, 2560.0).is_near(10.0, 1e-12)
  expect ev(Camera { iso: 400 }, 2560.0).is_near(12.0, 1e-12)
  expect Camera {}.exposure_value(0.0) is none
}

test "full sun follows the sunny 16 rule" {
  expect Camera {}.suggestion(81_920.0) == "f/16"
  expect Camera { iso: 400, shutter: shutter_speed("1/500") }.suggestion(81_920.0) == "f/16"
  expect Camera { shutter: shutter_speed("1/1000") }.suggestion(81_920.0) == "f/5.6"
}

test "the nearest third is suggested" {
  camera = Camera { shutter: shutter_speed("1") }
  expect camera.suggestion(80.0 * (0.16).exp2()) == "f/5.6"
  expect camera.suggestion(80.0 * (0.17).exp2()) == "f/5.6+1/3"
  expect camera.suggestion(80.0 * (-0.17).exp2()) == "f/4+2/3"
}

test "a tie goes to the smaller aperture" {
  expect nearest_third(0.5) == 2
  expect nearest_third(-0.5) == -1
}

test "light outside the series gets no f-stop" {
  camera = Camera { shutter: shutter_speed("1") }
  expect camera.suggestion(0.0) == "no light"
  expect camera.suggestion(5e-324) == "too dark"
  expect camera.suggestion(0.5) == "too dark"
  expect camera.suggestion(0.625) == "f/0.5"
  expect camera.suggestion(260_000.0) == "f/256+2/3"
  expect camera.suggestion(330_000.0) == "too bright"
}

test "twice the light is one stop more" (iso: Iso, count: u32) {
  camera = Camera { iso }
  lux = (F64(count) + 1.0) / 1000.0
  expect (ev(camera, 2.0 * lux) - ev(camera, lux)).is_near(1.0, 1e-9)
  expect camera.thirds(2.0 * lux) == camera.thirds(lux).map(thirds => thirds + 3)
  expect stops_between(2.0 * lux, lux) is some(stops) and stops.is_near(1.0, 1e-9)
}

expect stops_between(16.0, 128.0) == -3.0
expect stops_between(5.0, 5.0) == 0.0
expect stops_between(5.0, 0.0) is none
expect stops_between(0.0, 5.0) is none

test "a flash meters at its guide number from one meter, at any shutter speed" {
  camera = Camera { shutter: shutter_speed(each("1/250", "1/60", "2")) }
  expect camera.suggestion(camera.shutter.flash_candela(32.0)) == "f/32"
}

test "a shutter speed is a fraction or a number of seconds" {
  expect shutter_speed("1/125") == usual_shutter
  expect shutter_speed("0.5").seconds == 0.5
  expect shutter_speed("1/2.5").seconds == 0.4
  expect Shutter.read(each("", "0", "1/0", "0/0", "-1", "-1/-2", "1/", "1/2/3", "1e99", "nan"))
    is none
}

// Rounding in `log2` could only put two readings out of order where one third meets the next.
test "no step to the next float lowers the reading, around the edge of any third" {
  camera = Camera { iso: each(100, 640), shutter: shutter_speed(each("1/125", "2")) }
  for thirds in -90..=90 {
    edge = ((F64(thirds) - 0.5) / 3.0).exp2() * 250.0 / F64(camera.iso) / camera.shutter.seconds
    readings = List.filled_by(400, i => {
      camera.thirds(F64.from_bits(edge.bits() - 200 + u64(i))) else panic("there's light")
    })

    expect readings.is_sorted()
    expect readings.first() == thirds - 1 and readings.last() == thirds
  }
}
