// The setup file: the subject plane, the lights and the marked points.
import json { Json }
import vectors { vec2, vec3 }
import ./checked_math
import ./exposure { Shutter }
import ./f_stop { FStop }
import ./geometry { Aim, Coordinate, Meter, Shape, Spot, Vec2 }
import ./illuminance { Lux, Source }
import ./power { Power }

pub data Setup { plane: Plane, lights: List<Light>, points: List<Point> = [] }
  where points.all(point => plane.has(point.spot())), "a point is outside the plane's edges"

pub Setup is Json

// A millimeter, less what rounding can take from the distance between two coordinates.
const least_side = 0.001 - 1e-12

// The part of the subject plane that's mapped.
pub data Plane { left: Coordinate, right: Coordinate, bottom: Coordinate, top: Coordinate }
  where right - left >= least_side, "right must be at least a millimeter more than left",
    top - bottom >= least_side, "top must be at least a millimeter more than bottom"

pub fn Plane.width(self) -> F64 { @right - @left }
pub fn Plane.height(self) -> F64 { @top - @bottom }

fn Plane.has(self, spot: Vec2) -> Bool { @left <= spot.x <= @right and @bottom <= spot.y <= @top }

pub type Name = Text where not it.is_blank(), "can't be blank"

// It's [x, y] on the plane, or [x, y, z] in front of it.
pub type Position = List<Coordinate>
  where 2 <= it.size <= 3, "has the wrong number of items",
    it.size == 2 or it[2] >= 0.0, "z must be from 0 to 1000 meters"

pub data Point {
  name: Name,
  position: Position,
  facing: Aim = Aim {},
  want: FStop? = none,  // What --solve should make it read.
}

// Returns where on the plane the point is, as the camera sees it.
pub fn Point.spot(self) -> Spot {
  claim never panics

  vec2(@position[0], @position[1])
}

fn Point.z(self) -> Coordinate { @position.get(2) else 0.0 }

// Whether the point's z, pan and tilt are all 0. A pan or tilt of 360 isn't, even though the meter
// then faces the camera, and `Meter.is_flat` holds.
pub fn Point.is_written_flat(self) -> Bool {
  @z() == 0.0 and @facing.pan == 0.0 and @facing.tilt == 0.0
}

pub fn Point.meter(self) -> Meter {
  claim identical(result.place, vec3(@position[0], @position[1], @position.get(2) else 0.0))
  claim never panics except [checked_math.library_fault]

  Meter(vec3(@position[0], @position[1], @z()), @facing)
}

pub data Light {
  name: Name,
  position: [Coordinate; 3],
  aim: Aim = Aim {},
  shape: Shape,
  output: Output,
  power: Power = power.full,
  locked: Bool = false,  // Whether --solve has to leave its power alone.
}

// What a light gives straight ahead at full power, with its softbox or reflector on.
pub type Output = candela(Candela) | guide_number(GuideNumber)

pub type Candela = F64 where 0.0 <= it <= 1e9, "must be from 0 to 1000000000"
pub type GuideNumber = F64 where 0.0 <= it <= 10_000.0, "must be from 0 to 10000"

pub fn Light.source(self, shutter: Shutter) -> Source {
  // So what's proved of a source holds for the light as the file describes it.
  claim identical(result.center, vec3(@position[0], @position[1], @position[2]))
  claim identical(result.facing, @aim.facing())

  full_candela = match @output {
    :candela(steady) => steady
    :guide_number(number) => shutter.flash_candela(number)
  }

  center = vec3(@position[0], @position[1], @position[2])
  Source(center, @aim, @shape, full_candela * @power.fraction())
}

pub fn Setup.sources(self, shutter: Shutter) -> List<Source> {
  claim result.size == @lights.size
  claim every i, light in @lights { identical(result[i], light.source(shutter)) }
  claim never panics except [checked_math.library_fault]

  @lights.map(light => light.source(shutter))
}

// Returns the light from the whole setup. To meter many spots, work out its `sources` just once.
pub fn Setup.lux_at(self, meter: Meter, shutter: Shutter) -> Lux {
  // So no setup that's accepted can make a NaN, a negative amount of light or an infinite one.
  claim never panics except [checked_math.library_fault]

  illuminance.total(@sources(shutter), meter)
}

// Whether `more` has the lights of `fewer`, and one other at the index `at`.
pub spec fn adds_a_light(fewer: Setup, more: Setup, at: Size) -> Bool {
  at < more.lights.size and identical(fewer.lights, more.lights[..at] + more.lights[at + 1..])
}

// Wherever in a setup's list a light is added, no spot gets darker, even by a rounding error.
pub proof fn adding_a_light_never_darkens(
  fewer: Setup,
  more: Setup,
  at: Size,
  shutter: Shutter,
  meter: Meter,
) {
  require adds_a_light(fewer, more, at)

  claim if fewer.lux_at(meter, shutter) returns before
      and more.lux_at(meter, shutter) returns after {
    before <= after
  }

  // The total doesn't change at all if the light is behind the plane, faces away from the meter or
  // is edge-on to it, or doesn't rise over the meter's horizon.
  claim if fewer.lux_at(meter, shutter) returns before
      and more.lux_at(meter, shutter) returns after {
    if more.lights[at].source(shutter) returns added { before == after or added.may_reach(meter) }
  }

  if fewer.sources(shutter) returns before and more.sources(shutter) returns after {
    illuminance.adding_a_light_never_darkens(before, after, at, meter)
  }
}

// A misspelled field is refused, since skipping it would plan for some other light.
pub fn parse(bytes: [u8]) -> Setup { json.decode_strict<Setup>(bytes) }
