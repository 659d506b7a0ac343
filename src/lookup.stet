// The exact way to a meter's reading. The report adds the lights in the setup's order and rounds
// after each, and on the edge of a third that decides the f-stop. A lookup rounds just the same,
// without going through the locked lights each time. For that, it cuts the list of lights in three:
//
//     head                      middle                   tail
//     a table gives their sum   dials alone, which are   a table gives the reading that
//                               added to that in turn    they bring the sum up to
import ./dials { Levels }
import ./exposure { Camera }
import ./illuminance { Lux }
import ./parts { Parts }
import ./power { Level }
import ./rounding

// The reading that stands for no light. It's further from any want than a real one can be.
pub const unlit = -20_000

// This dial is always in the middle. A setting of the tail takes about 28 thresholds, and one of
// the head takes a single sum, so each table then has up to about 28 * 28 * 28 numbers.
const middle_dial = 3

pub type Lookup { head: Head, tail: Tail }

// All of the lights that come before the dial `end`.
type Head {
  end: Int,
  sums: List<F64>,  // One for each setting of the head's dials.
}

// All of the lights that come after the middle. Its dials are those from `start` on.
type Tail {
  start: Int,
  readings: List<Int>,  // Each one that the meter can give, from the lowest up.

  // Each setting of the tail's dials has a row, with a threshold for each reading but the lowest.
  // That's the least sum that the tail brings up to that reading.
  thresholds: List<F64>,
}

pub fn Lookup.new(parts: Parts, camera: Camera) -> Lookup {
  // The middle needs no table, so it spreads each way until it meets a locked light.
  var head_end = middle_dial, tail_start = middle_dial + 1
  while head_end > 0 and parts.locked_before[head_end].is_empty() { head_end -= 1 }
  while tail_start < dials.count and parts.locked_before[tail_start].is_empty() { tail_start += 1 }

  Lookup { head: Head(parts, head_end), tail: Tail(parts, tail_start, camera) }
}

pub fn Lookup.reading(self, parts: Parts, levels: Levels) -> Int {
  var sum = @head.sum(levels)
  for dial in @head.end..@tail.start { sum += parts.lux_from(dial, levels[dial]) }
  @tail.reading(sum, levels)
}

// Works forward from no light, adding one light at a time.
fn Head.new(parts: Parts, end: Int) -> Head {
  var sums: List<F64> = [0.0]
  for dial in 0..=end {
    for lux in parts.locked_before[dial] {
      for edit sum in sums { sum += lux }
    }

    if dial < end {
      sums = sums.flat_map(sum => parts.by_dial[dial].map(lux => sum + lux))
    }
  }

  Head { end, sums }
}

fn Head.sum(self, levels: Levels) -> F64 { @sums[row_of(levels[..@end])] }

// Works backward from the edges of the thirds, taking one light off at a time.
fn Tail.new(parts: Parts, start: Int, camera: Camera) -> Tail {
  dimmest = parts.total_at(power.lowest)
  edges = edges_between(dimmest, parts.total_at(power.highest), camera)
  readings = [reading_of(dimmest, camera)] + edges.map(edge => reading_of(edge, camera))

  var thresholds = edges
  take_off(edit thresholds, parts.locked_last)
  for dial in reverse start..dials.count {
    thresholds = parts.by_dial[dial].flat_map(lux => {
      thresholds.map(threshold => rounding.least_to_reach(threshold, lux))
    })

    take_off(edit thresholds, parts.locked_before[dial])
  }

  Tail { start, readings, thresholds }
}

fn Tail.reading(self, sum: F64, levels: Levels) -> Int {
  width = @readings.size - 1
  first = width * row_of(levels[@start..])
  @readings[@thresholds[first..first + width].partition_point(threshold => threshold <= sum)]
}

// Returns the edges of the thirds in a range of light. An edge is the least light that gives its
// reading.
fn edges_between(dimmest: Lux, brightest: Lux, camera: Camera) -> List<F64> {
  var edges = List<F64>(), edge = dimmest
  while reading_of(edge, camera) < reading_of(brightest, camera) {
    reading = reading_of(edge, camera)
    edge = rounding.least_passing(edge, brightest, lux => reading_of(lux, camera) > reading)
    edges.push(edge)
  }

  edges
}

fn reading_of(lux: Lux, camera: Camera) -> Int { camera.thirds(lux) else unlit }

// Lowers each threshold to the least sum that still reaches it once these lights are added.
fn take_off(edit thresholds: [F64], locked: [Lux]) {
  for lux in reverse locked {
    for edit threshold in thresholds { threshold = rounding.least_to_reach(threshold, lux) }
  }
}

// Returns where a setting of some dials comes, among all of their settings.
fn row_of(levels: [Level]) -> Int {
  var row = 0
  for level in levels { row = row * power.level_count + level - power.lowest }
  row
}
