import math { pi }
import vectors { vec2 }
import ./geometry { Coordinate, Disc, Rectangle, Vec2 }

const origin = vec2(0.0, 0.0)
const bulb: Shape = :strobe(Disc { diameter: 0.001 })

fn softbox(width: F64, height: F64) -> Shape { :softbox(Rectangle { width, height }) }

fn is_close(actual: F64, expected: F64, fraction: F64) -> Bool {
  (actual - expected).abs() <= expected * fraction
}

test "light falls off with the square of the distance" {
  distance = each(1.0, 2.0, 10.0, 1000.0)
  source = Source(vec3(0.0, 0.0, distance), Aim {}, bulb, 1000.0)
  expect is_close(source.lux_at(origin), 1000.0 / (distance * distance), 1e-6)
}

test "turning a light 60 degrees from a spot halves its light" {
  aim = each(Aim { pan: 60.0 }, Aim { tilt: -60.0 })
  expect is_close(Source(vec3(0.0, 0.0, 1.0), aim, bulb, 1000.0).lux_at(origin), 500.0, 1e-6)
}

test "light that lands at 60 degrees is halved" {
  source = Source(vec3(-0.8660254, 0.0, 0.5), Aim { pan: 60.0 }, bulb, 1000.0)
  expect is_close(source.lux_at(origin), 500.0, 1e-6)
}

test "a strobe matches the formula for a disc, however close it is" {
  distance = each(0.001, 0.05, 0.1, 0.2, 1.0)
  source = Source(vec3(0.0, 0.0, distance), Aim {}, :strobe(Disc { diameter: 0.2 }), 1000.0)
  expect is_close(source.lux_at(origin), 1000.0 / (distance * distance + 0.01), 1e-3)
}

test "a light on or behind the plane gives nothing, even if part of it pokes through" {
  aim = Aim { pan: each(0.0, 80.0, 180.0) }
  source = Source(vec3(-1.0, 0.0, each(0.0, -0.01, -2.0)), aim, softbox(1.0, 1.0), 1000.0)
  expect source.lux_at(origin) == 0.0
}

test "a light gives nothing to what's behind it or edge-on to it" {
  source = Source(vec3(0.0, 0.0, 1.0), Aim { pan: 90.0 }, softbox(1.0, 1.0), 1000.0)
  expect source.lux_at(vec2(-0.5, 0.3)) == 0.0
  expect source.lux_at(vec2(0.0, 0.3)) == 0.0
  expect source.lux_at(vec2(0.5, 0.3)) > 0.0
}

// The spec's own words: cuts a softbox into patches, and adds up each one's light.
fn lux_by_patches(center: Vec3, aim: Aim, width: F64, height: F64, spot: Vec2) -> F64 {
  pan = aim.pan.to_radians()
  tilt = aim.tilt.to_radians()
  facing = vec3(pan.sin() * tilt.cos(), tilt.sin(), -pan.cos() * tilt.cos())
  across = vec3(pan.cos(), 0.0, pan.sin())
  up = across.cross(facing)

  var lux = 0.0
  for i in 0..100 {
    for j in 0..100 {
      patch = center
        + across * (width * (F64(i) - 49.5) / 100.0)
        + up * (height * (F64(j) - 49.5) / 100.0)
      ray = vec3(spot.x, spot.y, 0.0) - patch
      cos_at_light = facing.dot(ray) / ray.length()
      cos_at_surface = patch.z / ray.length()
      if cos_at_light > 0.0 and cos_at_surface > 0.0 {
        lux += cos_at_light * cos_at_surface / ray.length_squared() / 10_000.0
      }
    }
  }

  lux
}

test "a softbox gives the sum of its patches" {
  center = each(vec3(-1.2, 0.5, 1.5), vec3(0.3, -0.2, 0.6), vec3(-1.5, 0.4, 0.15))
  aim = Aim { pan: each(-50.0, 0.0, 35.0, 100.0), tilt: each(-40.0, 0.0, 70.0) }
  spot = each(origin, vec2(0.9, -0.7))
  actual = Source(center, aim, softbox(0.6, 1.2), 1.0).lux_at(spot)
  expect is_close(actual, lux_by_patches(center, aim, 0.6, 1.2, spot), 1e-3)
}

data AnyLight { x: Coordinate, y: Coordinate, z: Coordinate, aim: Aim, shape: Shape, candela: u32 }

fn AnyLight.source(self) -> Source { Source(vec3(@x, @y, @z), @aim, @shape, F64(@candela)) }

test "no spot gets more light than if the face filled its whole view" (
  light: AnyLight,
  x: Coordinate,
  y: Coordinate,
) {
  most = pi * F64(light.candela) / light.shape.area()
  expect light.source().lux_at(vec2(x, y)) <= most * 1.000001
  expect light.source().lux_at(vec2(light.x, light.y)) <= most * 1.000001
}

test "a softbox that all but touches the plane lights what's under it with its whole face" {
  source =
    Source(vec3(0.0, 0.0, each(1e-9, 1e-100, 1e-162, 5e-324)), Aim {}, softbox(1.0, 1.0), 1.0)
  expect is_close(source.lux_at(origin), pi, 1e-6)
  expect is_close(source.lux_at(vec2(0.5, 0.0)), pi / 2.0, 1e-6)
  expect source.lux_at(vec2(0.6, 0.0)) < 1e-12
}

test "lights add up" {
  near = Source(vec3(0.0, 0.0, 1.0), Aim {}, bulb, 1000.0)
  far = Source(vec3(0.0, 0.0, 2.0), Aim {}, bulb, 1000.0)
  expect total([], origin) == 0.0
  expect is_close(total([near, far], origin), 1250.0, 1e-6)
}
