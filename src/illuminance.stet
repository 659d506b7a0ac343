// How much light reaches a spot on the subject plane.
import vectors { vec3 }
import ./checked_math
import ./geometry { Aim, Shape, Spot, Vec3, is_within }

pub type Lux = F64 where 0.0 <= it <= F64.max_value()

// A light, as a flat face that glows evenly on one side.
pub type Source {
  pub readonly center: Vec3,
  pub readonly facing: Vec3,
  outline: List<Vec3>,  // The part of the face that's in front of the plane.
  luminance: F64,       // In candela per square meter.
}
  // Its numbers are far too small to overflow, and none is a NaN.
  claim every corner in @outline { is_within(corner, 1e6) }
  claim 0.0 <= @luminance <= 1e24

// `candela` is the light's intensity straight ahead.
pub fn Source.new(center: Vec3, aim: Aim, shape: Shape, candela: F64) -> Source {
  proved require is_within(center, 1000.0), 0.0 <= candela <= 1e16
  claim identical(result.center, center) and identical(result.facing, aim.facing())

  rotation = aim.rotation()
  face = shape.corners().map(corner => center + rotation.apply(vec3(corner.x, corner.y, 0.0)))
  Source {
    center,
    facing: aim.facing(),
    outline: part_in_front(face),
    luminance: candela / shape.area(),
  }
}

fn part_in_front(polygon: [Vec3]) -> List<Vec3> {
  proved require every corner in polygon { is_within(corner, 1e5) }
  claim every corner in result { is_within(corner, 1e6) }

  var kept = List<Vec3>()
  for i, from in polygon {
    invariant every corner in kept { is_within(corner, 1e6) }

    to = polygon[(i + 1) % polygon.size]
    if from.z > 0.0 { kept.push(from) }
    if (from.z > 0.0) != (to.z > 0.0) {
      crossing = from.mix(to, from.z / (from.z - to.z))
      kept.push(vec3(crossing.x, crossing.y, 0.0))
    }
  }

  kept
}

pub fn Source.is_behind_plane(self) -> Bool { @center.z <= 0.0 }

pub fn Source.lux_at(self, spot: Spot) -> Lux {
  // A light behind the plane gives nothing.
  claim if @center.z <= 0.0 { result == 0.0 }

  // Nor does one that points away from the spot.
  claim if @facing.dot(vec3(spot.x, spot.y, 0.0) - @center) <= 0.0 { result == 0.0 }

  claim result <= 2e41  // That's loose, but enough to show that `total` can't overflow.

  place = vec3(spot.x, spot.y, 0.0)
  if @is_behind_plane() or @facing.dot(place - @center) <= 0.0 { return 0.0 }
  @luminance * falloff(@outline, place)
}

// Integrates cos(at the light) * cos(at the surface) / distance^2 over a polygon. Lambert's formula
// does that exactly, from the angle that each edge spans as seen from `place`. So unlike a sum over
// samples, it leaves no hot spots when a softbox is close to the plane.
fn falloff(outline: [Vec3], place: Vec3) -> F64 {
  proved require is_within(place, 1e4), every corner in outline { is_within(corner, 1e6) }
  claim 0.0 <= result <= 1e17

  var sum = 0.0
  for i, from in outline {
    // This holds for any number of edges, since rounding stops a sum that large from growing.
    invariant sum.abs() <= 1e17

    to = outline[(i + 1) % outline.size]
    sum += edge_term(from, to, place)
  }

  sum.abs() / 2.0
}

// The angle that an edge spans as seen from `place`, times the cosine of that angle's tilt.
fn edge_term(from: Vec3, to: Vec3, place: Vec3) -> F64 {
  proved require is_within(from, 1e6), is_within(to, 1e6), is_within(place, 1e4)
  claim result.abs() <= 4.0

  normal = (from - place).cross(to - from)
  length = normal.length()
  if length == 0.0 { return 0.0 }

  // The length of a very short normal is rounded coarsely, and may come out less than its z.
  cosine = (normal.z / length).clamp(-1.0, 1.0)
  checked_math.atan2(length, (from - place).dot(to - place)) * cosine
}

pub fn total(sources: [Source], spot: Spot) -> Lux {
  claim result == sum_in_order(sources, spot)

  // No light's part is negative or a NaN, and no number of them overflows.
  claim never panics except [checked_math.library_fault]

  var sum: Lux = 0.0
  for source in sources {
    invariant sum <= 1e58

    sum += source.lux_at(spot)
  }

  sum
}

pub spec fn sum_in_order(sources: [Source], spot: Spot) -> F64 {
  claim result >= 0.0

  last = sources.last() else return 0.0
  sum_in_order(sources[..sources.size - 1], spot) + (known_lux(last, spot) else 0.0)
}

// To a proof, this is none where `lux_at` would panic, as it does rather than return a NaN.
fn known_lux(source: Source, spot: Spot) -> Lux? { source.lux_at(spot) }

// Whether a light is in front of the plane, and doesn't face away from the spot.
pub spec fn Source.may_reach(self, spot: Spot) -> Bool {
  not (@center.z <= 0.0 or @facing.dot(vec3(spot.x, spot.y, 0.0) - @center) <= 0.0)
}

// Wherever in the list a light is added, no spot gets darker, even by a rounding error.
pub proof fn adding_a_light_never_darkens(fewer: [Source], more: [Source], at: Size, spot: Spot) {
  require at < more.size, identical(fewer, more[..at] + more[at + 1..])

  claim if total(fewer, spot) returns before and total(more, spot) returns after { before <= after }

  // A light that can't reach the spot doesn't change its total at all.
  claim if total(fewer, spot) returns before and total(more, spot) returns after {
    before == after or more[at].may_reach(spot)
  }

  insertion_never_lowers(fewer, more, at, spot)
}

proof fn insertion_never_lowers(fewer: [Source], more: [Source], at: Size, spot: Spot) {
  require at < more.size, identical(fewer, more[..at] + more[at + 1..])

  claim sum_in_order(fewer, spot) <= sum_in_order(more, spot)
  claim if (known_lux(more[at], spot) else 0.0) == 0.0 {
    sum_in_order(fewer, spot) == sum_in_order(more, spot)
  }

  if at == fewer.size {
    prove identical(more[..more.size - 1], fewer)
    zero_changes_nothing(sum_in_order(fewer, spot), known_lux(more[at], spot) else 0.0)
  } else {
    last = fewer.size - 1
    insertion_never_lowers(fewer[..last], more[..last + 1], at, spot)
    rounding_keeps_order(
      sum_in_order(fewer[..last], spot),
      sum_in_order(more[..last + 1], spot),
      known_lux(fewer[last], spot) else 0.0,
    )
  }
}

proof fn rounding_keeps_order(less: F64, more: F64, added: F64) {
  require 0.0 <= less <= more, added >= 0.0

  claim less + added <= more + added
  claim if less == more { less + added == more + added }
}

proof fn zero_changes_nothing(sum: F64, added: F64) {
  require sum >= 0.0

  claim if added == 0.0 { sum == sum + added }
}
