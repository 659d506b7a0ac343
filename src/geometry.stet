// Where things are, in meters. The subject plane is z = 0. Seen from the camera, x runs to the
// right and y runs up, and z comes out of the plane toward the camera.
import json { Json }
import math { pi }
import vectors { vec2, vec3 }
import extra/space
import ./checked_math

// Summing a small, distant light cancels most of a float's digits, so these aren't shading's F32s.
pub type Vec2 = vectors.Vec2<F64>
pub type Vec3 = vectors.Vec3<F64>

// This is false if there's a NaN.
pub spec fn is_within(place: Vec3, limit: F64) -> Bool {
  place.x.abs() <= limit and place.y.abs() <= limit and place.z.abs() <= limit
}

pub type Coordinate = F64 where -1000.0 <= it <= 1000.0, "must be from -1000 to 1000 meters"
pub type Length = F64 where 0.001 <= it <= 100.0, "must be from 0.001 to 100 meters"
pub type Degrees = F64 where -360.0 <= it <= 360.0, "must be from -360 to 360 degrees"

// A place on the subject plane. The limit is well past the edges of any plane that a setup can
// have.
pub type Spot = Vec2 where it.x.abs() <= 1e4 and it.y.abs() <= 1e4

// With no pan or tilt, a light faces the plane squarely, and a meter faces the camera. A positive
// pan swings either toward the right of the picture, and a positive tilt then raises it.
pub data Aim { pan: Degrees = 0.0, tilt: Degrees = 0.0 }

// Takes a direction in the light's own frame, where it shines along -z, to one in the studio.
pub fn Aim.rotation(self) -> space.Mat3<F64> {
  claim is_bounded(result, 100.0)

  panned = turn(vec3(0.0, -1.0, 0.0), @pan)
  tilted = turn(vec3(1.0, 0.0, 0.0), @tilt)
  proof product_is_bounded(panned, tilted)
  panned.times(tilted)
}

pub fn Aim.facing(self) -> Vec3 { @rotation().apply(vec3(0.0, 0.0, -1.0)) }

// Unlike a quaternion, this is exact at right angles. So the report says that a light which is
// turned along the plane misses it, and not that it's aimed at some vastly distant spot.
fn turn(axis: Vec3, degrees: Degrees) -> space.Mat3<F64> {
  space.Mat3.from_axis_cos_sin(axis, checked_math.cos_sin(degrees))
    else panic("an axis has a length")
}

// The limits are loose, since they only have to show that nothing overflows.
pub spec fn is_bounded(matrix: space.Mat3<F64>, limit: F64) -> Bool {
  is_within(matrix.x, limit) and is_within(matrix.y, limit) and is_within(matrix.z, limit)
}

proof fn product_is_bounded(a: space.Mat3<F64>, b: space.Mat3<F64>) {
  require is_bounded(a, 5.0), is_bounded(b, 5.0)

  claim is_bounded(a.times(b), 100.0)
}

// An endless surface through a place. Its front is the side that it faces.
pub type Surface { pub readonly place: Vec3, pub readonly facing: Vec3 }
  claim is_within(@place, 1e4) and is_within(@facing, 1.0)

pub const subject_plane = Surface { place: vec3(0.0, 0.0, 0.0), facing: vec3(0.0, 0.0, 1.0) }

// Returns how far in front of the surface a place is, which is negative behind it.
pub fn Surface.depth_of(self, other: Vec3) -> F64 {
  claim if is_within(other, 1e6) { result.abs() <= 1e7 }

  @facing.dot(other - @place)
}

// A light meter with no dome: where it's held, and the direction that it faces.
pub type Meter { pub readonly place: Vec3, pub readonly facing: Vec3 }
  claim is_within(@place, 1e4) and is_within(@facing, 1.0)

pub fn Meter.new(place: Vec3, aim: Aim) -> Meter {
  proved require is_within(place, 1e4)
  claim identical(result.place, place)

  pan = checked_math.cos_sin(aim.pan)
  tilt = checked_math.cos_sin(aim.tilt)
  Meter { place, facing: vec3(pan.y * tilt.x, tilt.y, pan.x * tilt.x) }
}

// A flat meter lies on the plane and faces the camera.
pub fn Meter.flat(spot: Spot) -> Meter {
  Meter { place: vec3(spot.x, spot.y, 0.0), facing: vec3(0.0, 0.0, 1.0) }
}

// This goes by where the meter ends up facing, so it holds at a pan of 360. `Point.is_written_flat`
// doesn't.
pub fn Meter.is_flat(self) -> Bool { @place.z == 0.0 and @facing == vec3(0.0, 0.0, 1.0) }

// A meter sees only what's in front of this.
pub fn Meter.horizon(self) -> Surface { Surface { place: @place, facing: @facing } }

// The face that a light shines from.
pub type Shape = softbox(Rectangle) | strobe(Disc)

pub data Rectangle { width: Length, height: Length }
pub data Disc { diameter: Length }

pub Shape is Json { tag = :member("type") }

pub fn Shape.area(self) -> F64 {
  claim 1e-7 <= result <= 1e5

  match self {
    :softbox(box) => box.width * box.height
    :strobe(disc) => pi * disc.diameter * disc.diameter / 4.0
  }
}

// Returns the face's corners in order, around its center.
pub fn Shape.corners(self) -> List<Vec2> {
  claim every corner in result { corner.x.abs() <= 200.0 and corner.y.abs() <= 200.0 }

  match self {
    :softbox(box) => {
      x = box.width / 2.0
      y = box.height / 2.0
      [vec2(-x, -y), vec2(x, -y), vec2(x, y), vec2(-x, y)]
    }
    :strobe(_) => {
      // A disc is taken as the regular 12-gon of the same area, which is 3 times its radius
      // squared.
      radius = (@area() / 3.0).sqrt()
      List.filled_by(12, i => checked_math.cos_sin(30.0 * F64(i)) * radius)
    }
  }
}
