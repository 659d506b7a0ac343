expect Aim {}.facing() == vec3(0.0, 0.0, -1.0)
expect Aim { pan: 90.0 }.facing() == vec3(1.0, 0.0, 0.0)
expect Aim { pan: -90.0 }.facing() == vec3(-1.0, 0.0, 0.0)
expect Aim { pan: 180.0 }.facing() == vec3(0.0, 0.0, 1.0)
expect Aim { tilt: 90.0 }.facing() == vec3(0.0, 1.0, 0.0)
expect Aim { pan: 90.0, tilt: -90.0 }.facing() == vec3(0.0, -1.0, 0.0)

test "a light faces where trigonometry says, and its width stays level" (aim: Aim) {
  pan = aim.pan.to_radians()
  tilt = aim.tilt.to_radians()
  expected = vec3(pan.sin() * tilt.cos(), tilt.sin(), -pan.cos() * tilt.cos())
  expect (aim.facing() - expected).length() < 1e-12
  expect aim.rotation().apply(vec3(1.0, 0.0, 0.0)).y.abs() < 1e-12
}

test "a shape's corners enclose its area" (shape: Shape) {
  corners = shape.corners()
  var area = 0.0
  for i, corner in corners { area += corner.cross(corners[(i + 1) % corners.size]) / 2.0 }
  expect (area / shape.area()).is_near(1.0, 1e-12)
}

fn meter_facing(aim: Aim) -> Vec3 { Meter(vec3(0.0, 0.0, 1.0), aim).facing }

expect Meter(vec3(1.0, 2.0, 0.0), Aim {}) == Meter.flat(vec2(1.0, 2.0))
expect meter_facing(Aim { pan: 90.0 }) == vec3(1.0, 0.0, 0.0)
expect meter_facing(Aim { pan: 180.0 }) == vec3(0.0, 0.0, -1.0)
expect meter_facing(Aim { pan: -90.0, tilt: 90.0 }) == vec3(0.0, 1.0, 0.0)

test "a meter faces as a light with the same angles would, mirrored in the plane" (aim: Aim) {
  beam = aim.facing()
  expect (meter_facing(aim) - vec3(beam.x, beam.y, -beam.z)).length() < 1e-12
}
