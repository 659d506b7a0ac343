// How much light reaches a meter, on the subject plane or in front of it.
import vectors { vec3 }
import ./checked_math
import ./geometry { Aim, Meter, Shape, Surface, Vec3, is_within }

pub type Lux = F64 where 0.0 <= it <= F64.max_value()

// In meters. Anything no further than this in front of a light or a meter is edge-on to it. That's
// far more than rounding can move a place, so it doesn't matter where in the studio they stand.
//
// `Source.may_reach` and the claims of `Source.lux_at` write 1e-9 out on purpose. They state the
// rule, so a slip in this constant mustn't change them too.
const edge_on_depth = 1e-9

// A light, as a face that glows evenly on one side.
pub type Source {
  pub readonly center: Vec3,
  pub readonly facing: Vec3,
  outline: List<Vec3>,  // The part of the face that's in front of the plane.
  luminance: F64,       // In candela per square meter.
}
  // Its numbers are far too small to overflow, and none is a NaN.
  claim every corner in @outline { is_within(corner, 1e6) }
  claim 0.0 <= @luminance <= 1e24

// `candela` is the light's intensity straight ahead.
pub fn Source.new(center: Vec3, aim: Aim, shape: Shape, candela: F64) -> Source {
  proved require is_within(center, 1000.0), 0.0 <= candela <= 1e16
  claim identical(result.center, center) and identical(result.facing, aim.facing())

  rotation = aim.rotation()
  face = shape.corners().map(corner => center + rotation.apply(vec3(corner.x, corner.y, 0.0)))
  Source {
    center,
    facing: aim.facing(),
    outline: part_in_front(face, geometry.subject_plane),
    luminance: candela / shape.area(),
  }
}

// Cuts a polygon along a surface.
fn part_in_front(polygon: [Vec3], surface: Surface) -> List<Vec3> {
  proved require every corner in polygon { is_within(corner, 1e6) }
  claim every corner in result { is_within(corner, 1e8) }
  claim if every corner in polygon { is_within(corner, 5e4) } {
    every corner in result { is_within(corner, 1e6) }
  }

  var kept = List<Vec3>()
  for i, from in polygon {
    to = polygon[(i + 1) % polygon.size]
    (from_depth, to_depth) = (surface.depth_of(from), surface.depth_of(to))
    if from_depth > 0.0 { kept.push(from) }
    if (from_depth > 0.0) != (to_depth > 0.0) {
      kept.push(crossing(from, to, fraction_to_zero(from_depth, to_depth), surface))
    }
  }

  kept
}

// Returns how far along an edge its depth is zero.
fn fraction_to_zero(from: F64, to: F64) -> F64 {
  proved require from.abs() <= 1e7, to.abs() <= 1e7, (from > 0.0) != (to > 0.0)
  claim 0.0 <= result <= 1.0

  from / (from - to)
}

fn crossing(from: Vec3, to: Vec3, fraction: F64, surface: Surface) -> Vec3 {
  proved require is_within(from, 1e6), is_within(to, 1e6), 0.0 <= fraction <= 1.0
  claim is_within(result, 1e8)
  claim if is_within(from, 5e4) and is_within(to, 5e4) { is_within(result, 1e6) }

  // Rounding can leave this just off the surface, so it's moved back there.
  place = from.mix(to, fraction)
  place - surface.facing * surface.depth_of(place)
}

pub fn Source.is_behind_plane(self) -> Bool { @center.z <= 0.0 }

pub fn Source.lux_at(self, meter: Meter) -> Lux {
  // A light behind the plane gives nothing.
  claim if @center.z <= 0.0 { result == 0.0 }

  // Nor does one that points away from the meter or is edge-on to it, to a billionth of a meter.
  claim if @facing.dot(meter.place - @center) <= 1e-9 { result == 0.0 }

  // Nor does one that's behind the meter, or rises no more than that over its horizon.
  claim if every corner in @outline { meter.horizon().depth_of(corner) <= 1e-9 } { result == 0.0 }

  claim result <= 2e41  // That's loose, but enough to show that `total` can't overflow.
  claim never panics except [checked_math.library_fault]

  if @is_behind_plane() or @facing.dot(meter.place - @center) <= edge_on_depth { return 0.0 }
  if @outline.all(corner => meter.horizon().depth_of(corner) <= edge_on_depth) { return 0.0 }

  // A flat meter's horizon is the plane, which the outline has been cut along already.
  view = if meter.is_flat() {
    falloff(@outline, meter)
  } else {
    falloff(part_in_front(@outline, meter.horizon()), meter)
  }

  prove 0.0 <= @luminance * view <= 2e41
  @luminance * view
}

// Integrates cos(at the light) * cos(at the surface) / distance^2 over a polygon. Lambert's formula
// does that exactly, from the angle that each edge spans as seen from the meter. So unlike a sum
// over samples, it leaves no hot spots when a softbox is close to the plane.
fn falloff(outline: [Vec3], meter: Meter) -> F64 {
  proved require every corner in outline { is_within(corner, 1e8) }
  claim 0.0 <= result <= 1e17

  var sum = 0.0
  for i, from in outline {
    // This holds for any number of edges, since rounding stops a sum that large from growing.
    invariant sum.abs() <= 1e17

    to = outline[(i + 1) % outline.size]
    sum += edge_term(from, to, meter)
  }

  sum.abs() / 2.0
}

// The angle that an edge spans as seen from the meter, times the cosine of that angle's tilt.
fn edge_term(from: Vec3, to: Vec3, meter: Meter) -> F64 {
  proved require is_within(from, 1e8), is_within(to, 1e8)
  claim result.abs() <= 4.0

  normal = (from - meter.place).cross(to - from)
  length = normal.length()
  if length == 0.0 { return 0.0 }

  // The length of a very short normal is rounded coarsely, and may come out less than a part of it.
  along = normal.dot(meter.facing)
  prove along.abs() <= 1e20 and length > 0.0
  cosine = (along / length).clamp(-1.0, 1.0)
  checked_math.atan2(length, (from - meter.place).dot(to - meter.place)) * cosine
}

pub fn total(sources: [Source], meter: Meter) -> Lux {
  claim result == sum_in_order(sources, meter)

  // No light's part is negative or a NaN, and no number of them overflows.
  claim never panics except [checked_math.library_fault]

  var sum: Lux = 0.0
  for source in sources {
    invariant sum <= 1e58

    sum += source.lux_at(meter)
  }

  sum
}

pub spec fn sum_in_order(sources: [Source], meter: Meter) -> F64 {
  claim result >= 0.0

  last = sources.last() else return 0.0
  sum_in_order(sources[..sources.size - 1], meter) + (known_lux(last, meter) else 0.0)
}

// To a proof, this is none where `lux_at` would panic, as it does rather than return a NaN.
fn known_lux(source: Source, meter: Meter) -> Lux? { source.lux_at(meter) }

// Whether a light is in front of the plane, and it and the meter are in front of each other. Like
// the claims of `lux_at`, this doesn't use `edge_on_depth`, which is the code's.
pub spec fn Source.may_reach(self, meter: Meter) -> Bool {
  not (@center.z <= 0.0
    or @facing.dot(meter.place - @center) <= 1e-9
    or every corner in @outline { meter.horizon().depth_of(corner) <= 1e-9 })
}

// Wherever in the list a light is added, no spot gets darker, even by a rounding error.
pub proof fn adding_a_light_never_darkens(fewer: [Source], more: [Source], at: Size, meter: Meter) {
  require at < more.size, identical(fewer, more[..at] + more[at + 1..])

  claim if total(fewer, meter) returns before and total(more, meter) returns after {
    before <= after
  }

  // A light that can't reach the meter doesn't change its total at all.
  claim if total(fewer, meter) returns before and total(more, meter) returns after {
    before == after or more[at].may_reach(meter)
  }

  insertion_never_lowers(fewer, more, at, meter)
}

proof fn insertion_never_lowers(fewer: [Source], more: [Source], at: Size, meter: Meter) {
  require at < more.size, identical(fewer, more[..at] + more[at + 1..])

  claim sum_in_order(fewer, meter) <= sum_in_order(more, meter)
  claim if (known_lux(more[at], meter) else 0.0) == 0.0 {
    sum_in_order(fewer, meter) == sum_in_order(more, meter)
  }

  if at == fewer.size {
    prove identical(more[..more.size - 1], fewer)
    zero_changes_nothing(sum_in_order(fewer, meter), known_lux(more[at], meter) else 0.0)
  } else {
    last = fewer.size - 1
    insertion_never_lowers(fewer[..last], more[..last + 1], at, meter)
    rounding_keeps_order(
      sum_in_order(fewer[..last], meter),
      sum_in_order(more[..last + 1], meter),
      known_lux(fewer[last], meter) else 0.0,
    )
  }
}

proof fn rounding_keeps_order(less: F64, more: F64, added: F64) {
  require 0.0 <= less <= more, added >= 0.0

  claim less + added <= more + added
  claim if less == more { less + added == more + added }
}

proof fn zero_changes_nothing(sum: F64, added: F64) {
  require sum >= 0.0

  claim if added == 0.0 { sum == sum + added }
}
