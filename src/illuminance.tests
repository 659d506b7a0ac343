import math { pi }
import vectors { vec2 }
import ./geometry { Coordinate, Disc, Rectangle }

const origin = flat(0.0, 0.0)
const bulb: Shape = :strobe(Disc { diameter: 0.001 })

fn flat(x: F64, y: F64) -> Meter { Meter.flat(vec2(x, y)) }

fn softbox(width: F64, height: F64) -> Shape { :softbox(Rectangle { width, height }) }

fn is_close(actual: F64, expected: F64, fraction: F64) -> Bool {
  (actual - expected).abs() <= expected * fraction
}

test "light falls off with the square of the distance" {
  distance = each(1.0, 2.0, 10.0, 1000.0)
  source = Source(vec3(0.0, 0.0, distance), Aim {}, bulb, 1000.0)
  expect is_close(source.lux_at(origin), 1000.0 / (distance * distance), 1e-6)
}

test "turning a light 60 degrees from a spot halves its light" {
  aim = each(Aim { pan: 60.0 }, Aim { tilt: -60.0 })
  expect is_close(Source(vec3(0.0, 0.0, 1.0), aim, bulb, 1000.0).lux_at(origin), 500.0, 1e-6)
}

test "light that lands at 60 degrees is halved" {
  source = Source(vec3(-0.8660254, 0.0, 0.5), Aim { pan: 60.0 }, bulb, 1000.0)
  expect is_close(source.lux_at(origin), 500.0, 1e-6)
}

test "a strobe matches the formula for a disc, however close it is" {
  distance = each(0.001, 0.05, 0.1, 0.2, 1.0)
  source = Source(vec3(0.0, 0.0, distance), Aim {}, :strobe(Disc { diameter: 0.2 }), 1000.0)
  expect is_close(source.lux_at(origin), 1000.0 / (distance * distance + 0.01), 1e-3)
}

test "a light on or behind the plane gives nothing, even if part of it pokes through" {
  aim = Aim { pan: each(0.0, 80.0, 180.0) }
  source = Source(vec3(-1.0, 0.0, each(0.0, -0.01, -2.0)), aim, softbox(1.0, 1.0), 1000.0)
  expect source.lux_at(origin) == 0.0
}

test "a light gives nothing to what's behind it or edge-on to it" {
  source = Source(vec3(0.0, 0.0, 1.0), Aim { pan: 90.0 }, softbox(1.0, 1.0), 1000.0)
  expect source.lux_at(flat(-0.5, 0.3)) == 0.0
  expect source.lux_at(flat(0.0, 0.3)) == 0.0
  expect source.lux_at(flat(0.5, 0.3)) > 0.0
}

// The spec's own words: cuts a softbox into patches, and adds up each one's light.
fn lux_by_patches(center: Vec3, aim: Aim, width: F64, height: F64, meter: Meter) -> F64 {
  pan = aim.pan.to_radians()
  tilt = aim.tilt.to_radians()
  facing = vec3(pan.sin() * tilt.cos(), tilt.sin(), -pan.cos() * tilt.cos())
  across = vec3(pan.cos(), 0.0, pan.sin())
  up = across.cross(facing)

  var lux = 0.0
  for i in 0..100 {
    for j in 0..100 {
      patch = center
        + across * (width * (F64(i) - 49.5) / 100.0)
        + up * (height * (F64(j) - 49.5) / 100.0)
      ray = meter.place - patch
      cos_at_light = facing.dot(ray) / ray.length()
      cos_at_surface = -meter.facing.dot(ray) / ray.length()
      if patch.z > 0.0 and cos_at_light > 0.0 and cos_at_surface > 0.0 {
        lux += cos_at_light * cos_at_surface / ray.length_squared() / 10_000.0
      }
    }
  }

  lux
}

test "a softbox gives the sum of its patches" {
  center = each(vec3(-1.2, 0.5, 1.5), vec3(0.3, -0.2, 0.6), vec3(-1.5, 0.4, 0.15))
  aim = Aim { pan: each(-50.0, 0.0, 35.0, 100.0), tilt: each(-40.0, 0.0, 70.0) }
  spot = each(origin, flat(0.9, -0.7))
  actual = Source(center, aim, softbox(0.6, 1.2), 1.0).lux_at(spot)
  expect is_close(actual, lux_by_patches(center, aim, 0.6, 1.2, spot), 1e-3)
}

data AnyLight { x: Coordinate, y: Coordinate, z: Coordinate, aim: Aim, shape: Shape, candela: u32 }

fn AnyLight.source(self) -> Source { Source(vec3(@x, @y, @z), @aim, @shape, F64(@candela)) }

test "no spot gets more light than if the face filled its whole view" (
  light: AnyLight,
  x: Coordinate,
  y: Coordinate,
) {
  most = pi * F64(light.candela) / light.shape.area()
  expect light.source().lux_at(flat(x, y)) <= most * 1.000001
  expect light.source().lux_at(flat(light.x, light.y)) <= most * 1.000001
}

test "no raised or turned meter gets more light than if the face filled its whole view" (
  light: AnyLight,
  place: [Coordinate; 3],
  facing: Aim,
) {
  most = pi * F64(light.candela) / light.shape.area()
  for spot in [vec3(place[0], place[1], place[2].abs()), vec3(light.x, light.y, light.z.abs())] {
    expect light.source().lux_at(Meter(spot, facing)) <= most * 1.000001
  }
}

test "a softbox that all but touches the plane lights what's under it with its whole face" {
  source = Source(vec3(0.0, 0.0, each(1.000001e-9, 1e-8)), Aim {}, softbox(1.0, 1.0), 1.0)
  expect is_close(source.lux_at(origin), pi, 1e-6)
  expect is_close(source.lux_at(flat(0.5, 0.0)), pi / 2.0, 1e-6)
  expect source.lux_at(flat(0.6, 0.0)) < 1e-12
}

test "a softbox that's within a billionth of a meter of the plane gives nothing to it" {
  source =
    Source(vec3(0.0, 0.0, each(1e-9, 1e-100, 1e-162, 5e-324)), Aim {}, softbox(1.0, 1.0), 1.0)
  expect source.lux_at(flat(each(0.0, 0.5, 0.6), 0.0)) == 0.0
}

test "lights add up" {
  near = Source(vec3(0.0, 0.0, 1.0), Aim {}, bulb, 1000.0)
  far = Source(vec3(0.0, 0.0, 2.0), Aim {}, bulb, 1000.0)
  expect total([], origin) == 0.0
  expect is_close(total([near, far], origin), 1250.0, 1e-6)
}

test "a meter that stands out is nearer to the light, and loses the cosine of its turn" {
  source = Source(vec3(0.0, 0.0, 3.0), Aim {}, bulb, 1000.0)
  (aim, cosine) = each(
    (Aim {}, 1.0),
    (Aim { pan: -60.0 }, 0.5),
    (Aim { tilt: 60.0 }, 0.5),
    (Aim { pan: 60.0, tilt: -60.0 }, 0.25),
    (Aim { pan: 180.0 }, 0.0),
  )

  expect is_close(source.lux_at(Meter(vec3(0.0, 0.0, 1.0), aim)), 250.0 * cosine, 1e-6)
}

test "a meter that's edge-on to a wall of light sees half of it" {
  wall = Source(vec3(0.0, 0.0, 1.0001), Aim {}, softbox(100.0, 100.0), 10_000.0)
  aim = each(Aim { pan: 90.0 }, Aim { pan: -90.0, tilt: 33.0 }, Aim { tilt: -90.0 })
  expect is_close(wall.lux_at(Meter(vec3(0.0, 0.0, 1.0), aim)), pi / 2.0, 1e-5)
}

test "a light gives nothing to a meter that's past it, or turned from all of it" {
  source = Source(vec3(0.0, 0.0, 1.0), Aim {}, softbox(1.0, 1.0), 1000.0)
  expect source.lux_at(Meter(vec3(0.0, 0.0, 2.0), Aim { pan: each(0.0, 180.0) })) == 0.0
  expect source.lux_at(Meter(vec3(each(0.5, 0.6), 0.0, 0.5), Aim { pan: 90.0 })) == 0.0
}

test "a light on or behind the plane gives nothing to a meter that faces it" {
  source = Source(vec3(0.0, 0.0, each(0.0, -1.0)), Aim { pan: 150.0 }, softbox(1.0, 1.0), 1000.0)
  expect source.lux_at(Meter(vec3(0.0, 0.0, 2.0), Aim { pan: 180.0 })) == 0.0
}

// The last light pokes through the plane, so for some of these meters it's cut twice.
test "a turned meter gets the sum of the patches that are in front of it and of the plane" {
  (center, aim) = each(
    (vec3(-1.2, 0.5, 1.5), Aim { pan: 50.0, tilt: -20.0 }),
    (vec3(0.1, 1.0, 0.9), Aim { pan: 170.0, tilt: -70.0 }),
    (vec3(-0.9, 0.1, 0.15), Aim { pan: 100.0, tilt: 10.0 }),
  )

  facing = Aim { pan: each(-60.0, 0.0, 20.0, 180.0), tilt: each(-15.0, 80.0) }
  meter = Meter(vec3(0.1, 0.2, each(0.0, 0.8)), facing)
  actual = Source(center, aim, softbox(0.6, 1.2), 1.0).lux_at(meter)
  expected = lux_by_patches(center, aim, 0.6, 1.2, meter)
  expect (actual - expected).abs() <= 1e-3 * expected + 2e-4
  expect (actual == 0.0) == (expected == 0.0)
}

// Anywhere in the studio, in round tenths of a meter, with room for a light and a meter around it.
data Place { x: Tenths, y: Tenths, z: Tenths }

type Tenths = Int where -9900 <= it <= 9900
type Offset = Int where -20 <= it <= 20

fn Place.vector(self) -> Vec3 { vec3(F64(@x), F64(@y), F64(@z.abs() + 40)) / 10.0 }

// Returns the directions of a light's width, its height and its beam, by plain trigonometry.
fn axes(aim: Aim) -> (Vec3, Vec3, Vec3) {
  (pan, tilt) = (aim.pan.to_radians(), aim.tilt.to_radians())
  beam = vec3(pan.sin() * tilt.cos(), tilt.sin(), -pan.cos() * tilt.cos())
  across = vec3(pan.cos(), 0.0, pan.sin())
  (across, across.cross(beam), beam)
}

test "anywhere in the studio, a point has to be over a billionth of a meter in front of a face" (
  place: Place,
  aim: Aim,
  offsets: (Offset, Offset),
) {
  source = Source(place.vector(), aim, softbox(1.0, 0.6), 1000.0)
  (across, up, beam) = axes(aim)
  edge_on = place.vector() + across * (F64(offsets.0) / 10.0) + up * (F64(offsets.1) / 10.0)

  // Between them, these meters see all around.
  for depth in [-1e-9, 0.0, 0.9e-9, 1.1e-9] {
    meters = [30.0, 210.0].map(pan => Meter(edge_on + beam * depth, Aim { pan, tilt: 0.0 }))
    expect meters.any(meter => source.lux_at(meter) > 0.0) == (depth > 1e-9)
  }
}

test "a light has to rise by more than a billionth of a meter over a meter's horizon" (
  place: Place,
  aim: Aim,
  facing: Aim,
) {
  source = Source(place.vector(), aim, softbox(1.0, 0.6), 1000.0)
  (across, up, beam) = axes(aim)
  normal = axes(facing).2 * vec3(1.0, 1.0, -1.0)
  top = place.vector()
    + across * (0.5).copysign(across.dot(normal))
    + up * (0.3).copysign(up.dot(normal))

  // The meter backs away from the light's highest corner, along its own surface. It stays close,
  // since from further off the tip that it sees would round to nothing.
  away = beam - normal * beam.dot(normal)
  for height in [-1e-9, 0.0, 0.9e-9] {
    for distance in [1e-6, 0.1, 2.0] {
      expect source.lux_at(Meter(top + away * distance - normal * height, facing)) == 0.0
    }
  }

  if away.length() > 0.1 {
    expect source.lux_at(Meter(top + away * 1e-6 - normal * 1.1e-9, facing)) > 0.0
  }
}

test "what's behind the plane doesn't count toward rising over the horizon" {
  x = F64(each(-30..=30)) / 10.0
  source = Source(vec3(x, 0.0, 0.2), Aim { pan: 90.0 }, softbox(1.0, 1.0), 1000.0)
  expect source.lux_at(Meter(vec3(x + 0.7, 0.0, 0.7), Aim { pan: 135.0 })) == 0.0
  expect source.lux_at(Meter(vec3(x + 0.699, 0.0, 0.7), Aim { pan: 135.0 })) > 0.0
}

test "a light that only touches a flat meter's horizon gives it nothing" {
  aim = Aim { pan: 1e-8 }  // This lifts one edge by under a tenth of a billionth.
  expect Source(vec3(0.0, 0.0, 0.9e-9), aim, softbox(1.0, 1.0), 1.0).lux_at(flat(2.0, 0.0)) == 0.0
}
