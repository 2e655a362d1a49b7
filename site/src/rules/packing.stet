// Fits parties into runs of chairs, so that no two overlap. It knows nothing about rooms but how
// many parties one can have.
part packing_proof

import ./room { most_parties }

// The seats from index `start` up to `end`. `cost` is how many of them are available, all of
// which are lost to the singles.
pub data Run { start: Size, end: Size, cost: Size } where start < end

pub fn Run.has(self, index: Int) -> Bool { @start <= index < @end }

// A layout has an entry for each party, which is its run, or none if it's unseated.
pub spec fn has_no_overlap(layout: [Run?]) -> Bool {
  every one in 0..layout.size {
    every other in 0..layout.size {
      if one != other and layout[one] is some(a) and layout[other] is some(b) {
        a.end <= b.start or b.end <= a.start
      }
    }
  }
}

pub fn party_at(layout: [Run?], seat: Int) -> Size? {
  layout.find_where(given => given is some(run) and run.has(seat))
}

pub spec fn cost_of(layout: [Run?]) -> Int { layout.sum(run => run?.cost else 0) }

pub fn total_cost(layout: [Run?]) -> Int {
  require layout.size <= most_parties
  claim result == cost_of(layout)

  layout.sum(run => run?.cost else 0)
}

// Each party that has choices gets one of them.
pub spec fn seats_all(layout: [Run?], choices: [List<Run>]) -> Bool {
  layout.size == choices.size and has_no_overlap(layout) and every party, runs in choices {
    runs.is_empty() or (layout[party] is some(run) and runs.has(run))
  }
}

// Nobody else is seated.
pub spec fn seats_just(layout: [Run?], choices: [List<Run>]) -> Bool {
  seats_all(layout, choices) and every party, runs in choices {
    if runs.is_empty() { layout[party] is none }
  }
}

const group_count = 1 << most_parties

// A set of parties, with a bit for each.
type Group = Int where 0 <= it < group_count
type Member = Int where 0 <= it < most_parties

fn is_in(party: Member, group: Group) -> Bool { (group & (1 << party)) != 0 }

fn joined(party: Member, group: Group) -> Group {
  claim every other in 0..most_parties {
    is_in(other, result) == (other == party or is_in(other, group))
  }

  group | (1 << party)
}

fn without(party: Member, group: Group) -> Group {
  claim every other in 0..most_parties {
    is_in(other, result) == (other != party and is_in(other, group))
  }

  claim if is_in(party, group) { result < group }

  group & ~(1 << party)
}

// A layout for one group, which uses no seat from `end` on.
data Packing { layout: List<Run?>, end: Size, cost: Int }

// Returns the cheapest way to seat all the parties that have choices, or none if they don't fit.
//
// A group is packed by putting one of its parties after a packing of the others. Only how soon that
// ends and what it costs matter to what comes after it, so each group keeps just a few.
pub fn cheapest(choices: [List<Run>]) -> List<Run?>? {
  require choices.size <= most_parties
  claim never panics
  claim if result is some(layout) { seats_just(layout, choices) }
  claim every other: List<Run?> {
    if seats_all(other, choices) { result is some(layout) and cost_of(layout) <= cost_of(other) }
  }

  nobody = Packing { layout: List<Run?>.filled(choices.size, none), end: 0, cost: 0 }
  var packings: List<List<Packing>> = [[nobody]]
  everyone = group_with(choices)
  for group in 1..everyone + 1 {
    // Each group so far has only real packings.
    invariant every done in 0..group { are_packings_of(done, packings[done], choices) }

    // It lacks none that matters.
    invariant every done in 0..group { misses_none(done, packings[done], packings, choices) }

    packings.push(pack(group, packings, choices))
  }

  prove every other: List<Run?> {
    if seats_all(other, choices) {
      is_matched(packings[everyone], Size.largest(), cost_of(other))
    }
  } by {
    nothing_is_better(other, everyone, Size.largest(), packings, choices)
  }

  packings[everyone].min_by(packing => packing.cost)?.layout
}

fn group_with(choices: [List<Run>]) -> Group {
  require choices.size <= most_parties
  claim every party in 0..most_parties {
    is_in(party, result) == (party < choices.size and not choices[party].is_empty())
  }

  var group: Group = 0
  for party, runs in choices {
    if not runs.is_empty() { group = joined(party, group) }
  }

  group
}

// `smaller` has the packings of each group that comes before this one.
fn pack(group: Group, smaller: [List<Packing>], choices: [List<Run>]) -> List<Packing> {
  proved require choices.size <= most_parties and smaller.size == group
  proved require every done in 0..group { are_packings_of(done, smaller[done], choices) }
  claim never panics
  claim are_packings_of(group, result, choices) and misses_none(group, result, smaller, choices)

  var found = List<Packing>()
  for party, runs in choices {
    invariant are_packings_of(group, found, choices)
    invariant every done in 0..party {
      if is_in(done, group) {
        follows_each(found, smaller[without(done, group)], choices[done])
      }
    }

    if not is_in(party, group) { continue }
    rest = smaller[without(party, group)]
    for position, others in rest {
      invariant are_packings_of(group, found, choices)
      invariant every done in 0..party {
        if is_in(done, group) {
          follows_each(found, smaller[without(done, group)], choices[done])
        }
      }

      invariant follows_each(found, rest[..position], runs)

      spec before = found
      add_after(edit found, others, party, runs)
      prove every packing in found { is_packing_of(group, packing, choices) } by {
        if not before.has(packing) { extension_is_packing(packing, others, party, group, choices) }
      }
    }
  }

  found
}

fn add_after(edit found: List<Packing>, others: Packing, party: Member, runs: [Run]) {
  proved require party < others.layout.size and 0 <= others.cost <= most_parties * Size.largest()
  claim never panics
  claim every packing in found {
    (old found).has(packing) or extends(packing, others, party, runs)
  }

  claim every packing in old found { is_matched(found, packing.end, packing.cost) }
  claim follows(found, others, runs)

  for run in runs {
    cost = others.cost + run.cost
    if run.start < others.end or has_as_good(found, run.end, cost) { continue }
    var layout = copy others.layout
    layout[party] = run
    keep(edit found, Packing { layout, end: run.end, cost })
  }
}

// Adds a packing, and drops those that are no better in either way.
fn keep(edit found: List<Packing>, new: Packing) {
  claim never panics
  claim every packing in found { packing == new or (old found).has(packing) }
  claim every packing in old found { is_matched(found, packing.end, packing.cost) }
  claim is_matched(found, new.end, new.cost)

  found.retain(packing => packing.end < new.end or packing.cost < new.cost)
  found.push(new)
}

fn has_as_good(packings: [Packing], end: Int, cost: Int) -> Bool {
  claim result == is_matched(packings, end, cost)

  packings.any(packing => packing.end <= end and packing.cost <= cost)
}
