// What a wanted point reads at any setting of the dials. That's the report's f-stop exactly, but
// it's quick enough to ask for tens of millions of times, however many lights are locked.
//
// An estimate mostly serves. But the report adds the lights in the setup's order and rounds after
// each, and on the edge of a third that decides the f-stop. For there, a gauge has worked in from
// both ends of the list. For each setting of the first dials, it has the sum so far. For each
// setting of the last ones, it has the edges: the least sums from which the rest reaches each
// reading.
import ./dials { Dial, Levels }
import ./exposure { Camera }
import ./f_stop { Thirds }
import ./geometry { Meter }
import ./illuminance { Lux }
import ./power { Level, Power }
import ./rounding
import ./setup { Light, Setup }

// The reading that stands for no light. It's further from any want than a real one can be.
const unlit = -20_000

// The fraction by which an estimate may be off. Adding in another order moves it by under 1e-15 for
// each light, and the report's logarithms are good to 1e-11.
const doubt = 1e-6

const level_count = power.highest - power.lowest + 1

// The two ends meet at this dial. A setting of the last dials takes about 28 edges, and one of the
// first takes a single sum, so each table then has up to about 28 * 28 * 28 numbers.
const middle_dial = 3

// Each light's part of the total.
type Parts {
  by_dial: [[Lux; level_count]; dials.count],  // From the lowest level up.
  locked: List<List<Lux>>,  // Those that come just before each dial, and then those after them all.
}

pub type Gauge {
  want: Thirds,
  by_dial: [[Lux; level_count]; dials.count],
  locked_lux: F64,
  least_for_f1: F64,    // In lux.
  readings: List<Int>,  // Those that the dials' range spans, from the lowest up.

  // No locked light comes between the dials in `from_dial..to_dial`, so they need no table.
  from_dial: Int,
  to_dial: Int,
  sums: List<F64>,   // One for each setting of the dials before those.
  edges: List<F64>,  // For each setting of the dials after them, one between each two readings.
}

pub fn Gauge.new(meter: Meter, want: Thirds, studio: Setup, camera: Camera) -> Gauge {
  require dials.needed_by(studio.lights) <= dials.count

  parts = Parts(meter, studio, camera)
  var from_dial = middle_dial, to_dial = middle_dial + 1
  while from_dial > 0 and parts.locked[from_dial].is_empty() { from_dial -= 1 }
  while to_dial < dials.count and parts.locked[to_dial].is_empty() { to_dial += 1 }

  totals = where_readings_begin(parts.total_at(power.lowest), parts.total_at(power.highest), camera)
  Gauge {
    want,
    by_dial: parts.by_dial,
    locked_lux: parts.locked.sum(group => group.sum(lux => F64(lux))),
    least_for_f1: camera.least_lux_for_f1(),
    readings: totals.map(lux => thirds_of(lux, camera)),
    from_dial,
    to_dial,
    sums: parts.sums_before(from_dial),
    edges: parts.edges_from(to_dial, totals[1..]),
  }
}

fn thirds_of(lux: Lux, camera: Camera) -> Int { camera.thirds(lux) else unlit }

// Returns the least light in a range that gives each of its readings.
fn where_readings_begin(dimmest: Lux, brightest: Lux, camera: Camera) -> List<F64> {
  var totals: List<F64> = [dimmest], total = dimmest
  while thirds_of(total, camera) < thirds_of(brightest, camera) {
    thirds = thirds_of(total, camera)
    total = rounding.least_passing(total, brightest, lux => thirds_of(lux, camera) > thirds)
    totals.push(total)
  }

  totals
}

fn Parts.new(meter: Meter, studio: Setup, camera: Camera) -> Parts {
  var parts = Parts {
    by_dial: [[0.0; level_count]; dials.count],
    locked: List.filled(dials.count + 1, List<Lux>()),
  }

  var dial = 0
  for light in studio.lights {
    if light.locked {
      parts.locked[dial].push(light.source(camera.shutter).lux_at(meter))
    } else {
      for level in power.lowest..=power.highest {
        source = Light { ..light, power: Power { level } }.source(camera.shutter)
        parts.by_dial[dial][level - power.lowest] = source.lux_at(meter)
      }

      dial += 1
    }
  }

  // Spare dials add nothing, so the last locked lights can go after them, where they need no table.
  parts.locked.swap(dial, dials.count)
  parts
}

// Returns the total with every dial at one level.
fn Parts.total_at(self, level: Level) -> Lux {
  var total: Lux = 0.0
  for dial, locked in @locked {
    for lux in locked { total += lux }
    if dial < dials.count { total += @by_dial[dial][level - power.lowest] }
  }

  total
}

// Adds up the lights that come before a dial, for each setting of the dials among them.
fn Parts.sums_before(self, end: Int) -> List<F64> {
  var sums: List<F64> = [0.0]
  for dial in 0..=end {
    for lux in @locked[dial] {
      for edit sum in sums { sum += lux }
    }

    if dial < end {
      sums = sums.flat_map(sum => @by_dial[dial].map(lux => sum + lux))
    }
  }

  sums
}

// Takes back from some totals the dials from `start` on, at each of their settings, along with the
// locked lights around them.
fn Parts.edges_from(self, start: Int, totals: [F64]) -> List<F64> {
  var edges = copy totals
  for dial in reverse start..=dials.count {
    if dial < dials.count {
      edges = @by_dial[dial].flat_map(lux => edges.map(edge => rounding.least_to_reach(edge, lux)))
    }

    for lux in reverse @locked[dial] {
      for edit edge in edges { edge = rounding.least_to_reach(edge, lux) }
    }
  }

  edges
}

pub fn Gauge.lux_from(self, dial: Dial, level: Level) -> Lux {
  @by_dial[dial][level - power.lowest]
}

// Returns by how many thirds the point reads over its want, which is negative if it's under.
pub fn Gauge.excess(self, levels: Levels) -> Int {
  // The search asks so often that neither of these may go through the locked lights.
  (@estimate(levels) else @reading(levels)) - @want
}

pub spec fn Gauge.excess_at(self, levels: Levels) -> Int {
  opaque
  @known_excess(levels) else 0
}

// To a proof, this is none where `excess` would panic.
fn Gauge.known_excess(self, levels: Levels) -> Int? { @excess(levels) }

// Whether turning dials up never lowers the reading. The prover can't follow `log2`.
pub spec fn Gauge.keeps_order(self) -> Bool {
  every low: Levels {
    every high: Levels {
      if dials.are_in_order(low, high) { @excess_at(low) <= @excess_at(high) }
    }
  }
}

// This is quicker than the tables, but it rounds in its own way. So it returns none if that could
// matter.
fn Gauge.estimate(self, levels: Levels) -> Int? {
  var lux = @locked_lux
  for dial, level in levels { lux += @lux_from(dial, level) }

  // A third of a stop doubles the cube, so its exponent counts thirds with no call for a logarithm.
  ratio = lux / @least_for_f1
  cube = ratio * ratio * ratio
  if cube < 1e-300 { return none }
  thirds = exponent_of(cube * (1.0 - doubt))
  if thirds == exponent_of(cube * (1.0 + doubt)) { thirds } else { none }
}

// Returns the whole part of a positive, normal number's base-two logarithm.
fn exponent_of(number: F64) -> Int { Int(number.bits() >> 52) - 1023 }

// Looks up what the report would read, so that even the rounding is the same.
fn Gauge.reading(self, levels: Levels) -> Int {
  var sum = @sums[row_of(levels[..@from_dial])]
  for dial in @from_dial..@to_dial { sum += @lux_from(dial, levels[dial]) }

  width = @readings.size - 1
  start = width * row_of(levels[@to_dial..])
  @readings[@edges[start..start + width].partition_point(edge => edge <= sum)]
}

// Returns where a setting of some dials comes, among all of their settings.
fn row_of(levels: [Level]) -> Int {
  var row = 0
  for level in levels { row = row * level_count + level - power.lowest }
  row
}
