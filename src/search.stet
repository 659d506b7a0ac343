// Finds the best setting of the dials, by branch and bound. Six dials have 482 million settings, so
// it takes them a range at a time. Light only adds, so a range's readings lie between those at its
// two ends. A range that couldn't beat the best setting so far is dropped, and any other is halved.
part search_proof

import ./dials { Dial, Levels }
import ./gauge { Gauge }
import ./power { Level }
import ./ranks { Rank, precedes, wins }

// What a setting is judged by, in order: each want's miss, the thirds of change from the written
// powers, and then the powers themselves.
pub spec fn rank_of(levels: Levels, gauges: [Gauge], written: Levels) -> [Int] {
  gauges.map(gauge => gauge.excess_at(levels).abs())
    + [range_list(0, dials.count).sum(dial => (levels[dial] - written[dial]).abs())]
    + levels.map(level => Int(level))
}

pub spec fn all_keep_order(gauges: [Gauge]) -> Bool {
  every gauge in gauges { gauge.keeps_order() }
}

// A setting, and by how much each wanted point reads over its want there.
data Metered { levels: Levels, excesses: List<Int> }

data Best { levels: Levels, rank: Rank }

data Problem { gauges: [Gauge], written: Levels }

pub fn best_levels(gauges: [Gauge], written: Levels) -> Levels {
  // No setting beats this one.
  claim if all_keep_order(gauges) {
    every rival: Levels {
      not precedes(rank_of(rival, gauges, written), rank_of(result, gauges, written))
    }
  }

  // Whatever the gauges read, it's no worse than leaving the powers alone.
  claim not precedes(rank_of(written, gauges, written), rank_of(result, gauges, written))

  problem = Problem { gauges, written }
  start = problem.meter(written)
  var best = Best { levels: written, rank: problem.bound(start, start) }
  low = problem.meter(dials.lowest)
  high = problem.meter(dials.highest)
  problem.improve(edit best, low, high, problem.bound(low, high))
  best.levels
}

fn Problem.meter(self, levels: Levels) -> Metered {
  claim result.levels == levels and @has_metered(result)

  Metered { levels, excesses: @gauges.map(gauge => gauge.excess(levels)) }
}

// Tries every setting from `low` to `high` against the best so far.
fn Problem.improve(self, edit best: Best, low: Metered, high: Metered, bound: Rank) {
  proved require @has_metered(low), @has_metered(high), dials.are_in_order(low.levels, high.levels)
  proved require best.rank == @rank(best.levels), @is_bound(bound, low.levels, high.levels)
  claim best.rank == @rank(best.levels) and not precedes(old best.rank, best.rank)
  claim @none_beats(best.rank, low.levels, high.levels)

  spec before = best.rank
  if not wins(bound, best.rank) { return }

  dial = @dial_to_halve(low, high) else {
    best = Best { levels: low.levels, rank: bound }
    return
  }

  middle = (low.levels[dial] + high.levels[dial]).floor_div(2)
  dim_high = @meter(turned(high.levels, dial, middle))
  bright_low = @meter(turned(low.levels, dial, middle + 1))
  dim_bound = @bound(low, dim_high)
  bright_bound = @bound(bright_low, high)

  // The likelier half goes first, since what it finds may rule out the other.
  if wins(bright_bound, dim_bound) {
    @improve(edit best, bright_low, high, bright_bound)
    spec between = best.rank
    @improve(edit best, low, dim_high, dim_bound)

    // What couldn't beat the first half's best can't beat a better one.
    proof @none_beats_better(between, best.rank, bright_low.levels, high.levels)
    proof ranks.no_better_carries_over(before, between, best.rank)
  } else {
    @improve(edit best, low, dim_high, dim_bound)
    spec between = best.rank
    @improve(edit best, bright_low, high, bright_bound)

    // The same goes for this order.
    proof @none_beats_better(between, best.rank, low.levels, dim_high.levels)
    proof ranks.no_better_carries_over(before, between, best.rank)
  }

  proof @halves_cover(best.rank, low.levels, high.levels, dial, middle)
}

fn turned(take levels: Levels, dial: Dial, level: Level) -> Levels {
  levels[dial] = level
  levels
}

// Returns the least that each part of a rank can be, from `low` to `high`. If they're the same
// setting, that's its rank.
fn Problem.bound(self, low: Metered, high: Metered) -> Rank {
  proved require @has_metered(low), @has_metered(high)
  claim @is_bound(result, low.levels, high.levels)

  var change = 0
  for dial, level in @written {
    change += distance(level, low.levels[dial], high.levels[dial])
  }

  var bound = Rank()
  bound.reserve(@gauges.size + 1 + dials.count)
  for i, least in low.excesses { bound.push(distance(0, least, high.excesses[i])) }
  bound.push(change)
  for level in low.levels { bound.push(level) }
  prove bound == @floor(low.levels, high.levels)
  proof @floor_is_bound(low.levels, high.levels)
  bound
}

// Returns how far a number is outside a range.
fn distance(number: Int, low: Int, high: Int) -> Int { max(max(low - number, number - high), 0) }

// Returns none if the range is down to one setting. Any other dial would give the same answer, but
// it's far quicker to take the one that most moves the first reading that's still open.
fn Problem.dial_to_halve(self, low: Metered, high: Metered) -> Dial? {
  claim if result is some(dial) { low.levels[dial] != high.levels[dial] }
  claim if result is none { low.levels == high.levels }

  var open = 0
  while open < @gauges.size and low.excesses[open] == high.excesses[open] { open += 1 }

  var chosen: Dial? = none, widest = 0.0
  for dial in 0..dials.count {
    (from, to) = (low.levels[dial], high.levels[dial])
    if from == to { continue }
    swing = if open < @gauges.size {
      @gauges[open].lux_from(dial, to) - @gauges[open].lux_from(dial, from)
    } else {
      0.0
    }

    if chosen is none or swing > widest { (chosen, widest) = (dial, swing) }
  }

  chosen
}
