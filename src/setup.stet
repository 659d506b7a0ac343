// The setup file: the subject plane, the lights and the marked points.
import json { Json }
import vectors { vec2, vec3 }
import ./checked_math
import ./exposure { Shutter }
import ./geometry { Aim, Coordinate, Shape, Spot, Vec2 }
import ./illuminance { Source }
import ./power { Power }

pub data Setup { plane: Plane, lights: List<Light>, points: List<Point> = [] }
  where points.all(point => plane.has(point.spot())), "a point is outside the plane's edges"

pub Setup is Json

// The part of the subject plane that's mapped.
pub data Plane { left: Coordinate, right: Coordinate, bottom: Coordinate, top: Coordinate }
  where right - left >= 0.001, "right must be at least a millimeter more than left",
    top - bottom >= 0.001, "top must be at least a millimeter more than bottom"

pub fn Plane.width(self) -> F64 { @right - @left }
pub fn Plane.height(self) -> F64 { @top - @bottom }

fn Plane.has(self, spot: Vec2) -> Bool { @left <= spot.x <= @right and @bottom <= spot.y <= @top }

pub type Name = Text where not it.is_blank(), "can't be blank"

pub data Point { name: Name, position: [Coordinate; 2] }

pub fn Point.spot(self) -> Spot {
  claim never panics

  vec2(@position[0], @position[1])
}

pub data Light {
  name: Name,
  position: [Coordinate; 3],
  aim: Aim = Aim {},
  shape: Shape,
  output: Output,
  power: Power = power.full,
}

// What a light gives straight ahead at full power, with its softbox or reflector on.
pub type Output = candela(Candela) | guide_number(GuideNumber)

pub type Candela = F64 where 0.0 <= it <= 1e9, "must be from 0 to 1000000000"
pub type GuideNumber = F64 where 0.0 <= it <= 10_000.0, "must be from 0 to 10000"

pub fn Light.source(self, shutter: Shutter) -> Source {
  // So what's proved of a source holds for the light as the file describes it.
  claim identical(result.center, vec3(@position[0], @position[1], @position[2]))
  claim identical(result.facing, @aim.facing())

  full_candela = match @output {
    :candela(steady) => steady
    :guide_number(number) => shutter.flash_candela(number)
  }

  center = vec3(@position[0], @position[1], @position[2])
  Source(center, @aim, @shape, full_candela * @power.fraction())
}

pub fn Setup.sources(self, shutter: Shutter) -> List<Source> {
  claim never panics except [checked_math.library_fault]

  @lights.map(light => light.source(shutter))
}

// A misspelled field is refused, since skipping it would plan for some other light.
pub fn parse(bytes: [u8]) -> Setup { json.decode_strict<Setup>(bytes) }
