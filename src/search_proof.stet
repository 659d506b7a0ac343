// Why the search never drops a setting that could win.
part of search

spec fn Problem.rank(self, levels: Levels) -> [Int] {
  opaque

  claim result.size == @gauges.size + 1 + dials.count

  rank_of(levels, @gauges, @written)
}

spec fn Problem.has_metered(self, metered: Metered) -> Bool {
  metered.excesses.size == @gauges.size
    and every i, gauge in @gauges { metered.excesses[i] == gauge.excess_at(metered.levels) }
}

spec fn is_between(levels: Levels, low: Levels, high: Levels) -> Bool {
  dials.are_in_order(low, levels) and dials.are_in_order(levels, high)
}

spec fn Problem.none_beats(self, rank: [Int], low: Levels, high: Levels) -> Bool {
  opaque
  if all_keep_order(@gauges) {
    every rival: Levels {
      if is_between(rival, low, high) { not precedes(@rank(rival), rank) }
    }
  }
}

// Whether nothing in a range beats `bound`, and a range of one setting has just that rank.
spec fn Problem.is_bound(self, bound: [Int], low: Levels, high: Levels) -> Bool {
  bound.size == @gauges.size + 1 + dials.count
    and @none_beats(bound, low, high)
    and if low == high { bound == @rank(low) }
}

spec fn gap(number: Int, low: Int, high: Int) -> Int { max(max(low - number, number - high), 0) }

// What `Problem.bound` works out.
spec fn Problem.floor(self, low: Levels, high: Levels) -> [Int] {
  @gauges.map(gauge => gap(0, gauge.excess_at(low), gauge.excess_at(high)))
    + [range_list(0, dials.count).sum(dial => gap(@written[dial], low[dial], high[dial]))]
    + low.map(level => Int(level))
}

proof fn Problem.floor_is_bound(self, low: Levels, high: Levels) {
  claim @is_bound(@floor(low, high), low, high)

  // This is the one place that needs the gauges to keep their order.
  prove every rival: Levels {
    if all_keep_order(@gauges) and is_between(rival, low, high) {
      not precedes(@rank(rival), @floor(low, high))
    }
  } by {
    @floor_is_under(rival, low, high)
  }
}

proof fn Problem.floor_is_under(self, rival: Levels, low: Levels, high: Levels) {
  claim if all_keep_order(@gauges) and is_between(rival, low, high) {
    not precedes(@rank(rival), @floor(low, high))
  }

  if all_keep_order(@gauges) and is_between(rival, low, high) {
    // Each reading lies between those at the two ends, so no score is under the floor's.
    prove every gauge in @gauges {
      gauge.excess_at(low) <= gauge.excess_at(rival) <= gauge.excess_at(high)
    }

    ranks.higher_scores_never_win(@rank(rival), @floor(low, high))
  }
}

proof fn Problem.none_beats_better(self, rank: [Int], better: [Int], low: Levels, high: Levels) {
  require rank.size == @gauges.size + 1 + dials.count, better.size == rank.size
  require @none_beats(rank, low, high), not precedes(rank, better)

  claim @none_beats(better, low, high)

  prove every rival: Levels {
    if not precedes(@rank(rival), rank) { not precedes(@rank(rival), better) }
  } by {
    ranks.no_better_carries_over(@rank(rival), rank, better)
  }
}

proof fn Problem.halves_cover(
  self,
  rank: [Int],
  low: Levels,
  high: Levels,
  dial: Dial,
  middle: Level,
) {
  require middle < power.highest
  require @none_beats(rank, low, turned(high, dial, middle))
  require @none_beats(rank, turned(low, dial, middle + 1), high)

  claim @none_beats(rank, low, high)
}
