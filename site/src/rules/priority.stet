// Settles whose wishes give way when the parties compete for runs: a later party's, always.
import ./packing { Run, cheapest, cost_of, has_no_overlap, seats_just, total_cost }

// Each party is unseated, or has one of its choices to itself.
pub spec fn is_possible(layout: [Run?], choices: [List<Run>]) -> Bool {
  layout.size == choices.size and has_no_overlap(layout) and every party, place in layout {
    if place is some(run) { choices[party].has(run) }
  }
}

// `other` seats everyone that `layout` does, of the parties before `end`.
pub spec fn keeps_seated(other: [Run?], layout: [Run?], end: Int) -> Bool {
  every party in 0..min(end, min(layout.size, other.size)) {
    layout[party] is none or other[party] is not none
  }
}

// Goes down the list, and seats each party that fits along with those seated above it. The layout
// is the one that leaves the most for the singles.
pub fn admit(choices: [List<Run>]) -> List<Run?> {
  require choices.size <= 8
  claim is_possible(result, choices)
  claim every other: List<Run?> {
    every party, place in result {
      if place is none and is_possible(other, choices) and keeps_seated(other, result, party) {
        other[party] is none
      }
    }
  }

  claim every other: List<Run?> {
    if is_possible(other, choices) and keeps_seated(other, result, result.size) {
      cost_of(result) <= cost_of(other)
    }
  }

  var admitted = List.filled(choices.size, List<Run>())
  var layout = List<Run?>.filled(choices.size, none)
  for party, runs in choices {
    admitted[party] = runs
    if cheapest(admitted) is some(found) { layout = found } else { admitted[party] = [] }
  }

  layout
}

// Moves each seated party in turn to the earliest of its choices that leaves room for the others,
// without going over the budget.
pub fn settle(choices: [List<Run>], first: [Run?], budget: Int) -> List<Run?> {
  require choices.size <= 8
  proved require is_possible(first, choices) and cost_of(first) <= budget

  var layout: List<Run?> = first
  var open = List.filled_by(choices.size, party => {
    if first[party] is none { List<Run>() } else { copy choices[party] }
  })

  for party in 0..choices.size {
    if first[party] is none { continue }
    layout = move_up(party, open, layout, budget)
    open[party] = [layout[party] else panic("a party lost its seats")]
  }

  layout
}

// One of a party's first few choices is usually possible, so the search doubles before it halves.
fn move_up(party: Size, choices: [List<Run>], first: [Run?], budget: Int) -> List<Run?> {
  require party < choices.size <= 8 and not choices[party].is_empty()

  var layout: List<Run?> = first, trial: List<List<Run>> = choices
  var low = 0, high = choices[party].size - 1
  while low < high {
    middle = min(2 * low, (low + high) / 2)
    trial[party] = choices[party][..=middle]
    if cheapest(trial) is some(found) and total_cost(found) <= budget {
      (layout, high) = (found, middle)
    } else {
      low = middle + 1
    }
  }

  layout
}
