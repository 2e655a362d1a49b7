// Settles whose wishes give way when the parties compete for runs: a later party's, always.
import ./packing { Run, cheapest, cost_of, has_no_overlap, seats_all, seats_just, total_cost }
import ./room { most_parties }

// Each party is unseated, or has one of its choices to itself.
pub spec fn is_possible(layout: [Run?], choices: [List<Run>]) -> Bool {
  layout.size == choices.size and has_no_overlap(layout) and every party, given in layout {
    if given is some(run) { choices[party].has(run) }
  }
}

// `other` seats everyone that `layout` does, of the parties before `end`.
pub spec fn keeps_seated(other: [Run?], layout: [Run?], end: Int) -> Bool {
  every party in 0..min(end, min(layout.size, other.size)) {
    layout[party] is none or other[party] is not none
  }
}

// The two layouts have the same runs for the parties before `end`.
pub spec fn agree_before(other: [Run?], layout: [Run?], end: Int) -> Bool {
  every party in 0..min(end, min(layout.size, other.size)) { other[party] == layout[party] }
}

// `own` comes no later in the list than `other` does.
pub spec fn is_no_later(own: Run?, other: Run?, runs: [Run]) -> Bool {
  every position, run in runs {
    if other == some(run) {
      any earlier in 0..=position { own == some(runs[earlier]) }
    }
  }
}

// Goes down the list, and seats each party that fits along with those seated above it. The layout
// is the one that leaves the most for the singles.
pub fn admit(choices: [List<Run>]) -> List<Run?> {
  require choices.size <= most_parties
  claim never panics
  claim is_possible(result, choices)
  claim every other: List<Run?> {
    every party, given in result {
      if given is none and is_possible(other, choices) and keeps_seated(other, result, party) {
        other[party] is none
      }
    }
  }

  claim every other: List<Run?> {
    if is_possible(other, choices) and keeps_seated(other, result, result.size) {
      cost_of(result) <= cost_of(other)
    }
  }

  var admitted = List.filled(choices.size, List<Run>())
  var layout = List<Run?>.filled(choices.size, none)
  for party, runs in choices {
    invariant admitted.size == choices.size and seats_just(layout, admitted)
    invariant every other in 0..choices.size {
      admitted[other].is_empty() or (other < party and admitted[other] == choices[other])
    }

    invariant every other: List<Run?> {
      every done in 0..party {
        if layout[done] is none
            and is_possible(other, choices)
            and keeps_seated(other, layout, done) {
          other[done] is none
        }
      }
    }

    admitted[party] = runs
    if cheapest(admitted) is some(found) { layout = found } else { admitted[party] = [] }
  }

  layout
}

// Moves each seated party in turn to the earliest of its choices that leaves room for the others,
// without going over the budget.
pub fn settle(choices: [List<Run>], first: [Run?], budget: Int) -> List<Run?> {
  require choices.size <= most_parties
  proved require is_possible(first, choices) and cost_of(first) <= budget
  claim never panics
  claim is_possible(result, choices) and cost_of(result) <= budget
  claim every party, given in result { (given is none) == (first[party] is none) }
  claim every other: List<Run?> {
    every party in 0..choices.size {
      if is_rival(other, first, choices, budget) and agree_before(other, result, party) {
        first[party] is none or is_no_later(result[party], other[party], choices[party])
      }
    }
  }

  var layout: List<Run?> = first
  var open = List.filled_by(choices.size, party => {
    if first[party] is none { List<Run>() } else { copy choices[party] }
  })

  for party in 0..choices.size {
    invariant open.size == choices.size and seats_just(layout, open)
    invariant is_possible(layout, choices) and cost_of(layout) <= budget
    invariant every other in 0..choices.size {
      match layout[other] {
        none => first[other] is none and open[other].is_empty()
        some(run) => first[other] is not none
          and if other < party {
            open[other].size == 1 and open[other][0] == run
          } else {
            open[other] == choices[other]
          }
      }
    }

    invariant every other: List<Run?> {
      every done in 0..party {
        if is_rival(other, first, choices, budget) and agree_before(other, layout, done) {
          first[done] is none or is_no_later(layout[done], other[done], choices[done])
        }
      }
    }

    if first[party] is none { continue }
    layout = move_up(party, open, layout, budget)
    open[party] = [layout[party] else panic("a party lost its seats")]
  }

  layout
}

// `other` seats the same parties as `first`, or more, within the budget.
pub spec fn is_rival(other: [Run?], first: [Run?], choices: [List<Run>], budget: Int) -> Bool {
  is_possible(other, choices)
    and keeps_seated(other, first, first.size)
    and cost_of(other) <= budget
}

// One of a party's first few choices is usually possible, so the search doubles before it halves.
fn move_up(party: Size, choices: [List<Run>], first: [Run?], budget: Int) -> List<Run?> {
  require party < choices.size <= most_parties and not choices[party].is_empty()
  proved require seats_just(first, choices) and cost_of(first) <= budget
  claim never panics
  claim seats_just(result, choices) and cost_of(result) <= budget
  claim every other: List<Run?> {
    if seats_all(other, choices) and cost_of(other) <= budget {
      is_no_later(result[party], other[party], choices[party])
    }
  }

  var layout: List<Run?> = first, trial: List<List<Run>> = choices
  var low = 0, high = choices[party].size - 1
  while low < high {
    invariant every other in 0..choices.size { other == party or trial[other] == choices[other] }

    // The layout in hand has a choice no later than `high`, and none before `low` is possible.
    invariant any position in 0..=high { layout[party] == some(choices[party][position]) }
    invariant every other: List<Run?> {
      every position in 0..low {
        if seats_all(other, choices) and cost_of(other) <= budget {
          other[party] != some(choices[party][position])
        }
      }
    }

    middle = min(2 * low, (low + high) / 2)
    trial[party] = choices[party][..=middle]
    if cheapest(trial) is some(found) and total_cost(found) <= budget {
      (layout, high) = (found, middle)
    } else {
      low = middle + 1
    }
  }

  layout
}
