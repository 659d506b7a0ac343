// A rank is a list of scores with the most important first. At the first difference, the lower
// score wins.

pub type Rank = List<Int>

pub spec fn wins_at(rank: [Int], other: [Int], at: Int) -> Bool {
  0 <= at < rank.size
    and at < other.size
    and rank[at] < other[at]
    and every earlier in 0..at { rank[earlier] == other[earlier] }
}

pub spec fn precedes(rank: [Int], other: [Int]) -> Bool {
  opaque
  any at in 0..rank.size { wins_at(rank, other, at) }
}

pub fn wins(rank: [Int], other: [Int]) -> Bool {
  require rank.size == other.size
  claim result == precedes(rank, other)

  for at, score in rank {
    if score != other[at] { return score < other[at] }
  }

  false
}

// Returns where two ranks first differ, or their size if they don't.
spec fn first_difference(rank: [Int], other: [Int], from: Int) -> Int {
  require rank.size == other.size, 0 <= from <= rank.size
  decreases rank.size - from
  claim from <= result <= rank.size
  claim every at in from..result { rank[at] == other[at] }
  claim result == rank.size or rank[result] != other[result]

  if from == rank.size or rank[from] != other[from] { return from }
  first_difference(rank, other, from + 1)
}

proof fn first_difference_decides(rank: [Int], other: [Int]) {
  require rank.size == other.size

  spec at = first_difference(rank, other, 0)
  claim precedes(rank, other) == (at < rank.size and rank[at] < other[at])
}

pub proof fn no_better_carries_over(worst: [Int], middle: [Int], best: [Int]) {
  require worst.size == middle.size, middle.size == best.size

  claim if not precedes(worst, middle) and not precedes(middle, best) { not precedes(worst, best) }

  // Each pair is decided where it first differs.
  first_difference_decides(worst, middle)
  first_difference_decides(middle, best)
  first_difference_decides(worst, best)
}

pub proof fn higher_scores_never_win(rank: [Int], floor: [Int]) {
  require rank.size == floor.size, every at in 0..rank.size { floor[at] <= rank[at] }

  claim not precedes(rank, floor)
}
