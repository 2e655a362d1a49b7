// Why keeping a few packings for each group loses nothing.
part of packing

spec fn is_packing_of(group: Group, packing: Packing, choices: [List<Run>]) -> Bool {
  packing.layout.size == choices.size
    and has_no_overlap(packing.layout)
    and packing.cost == cost_of(packing.layout)
    and every party in 0..min(most_parties, choices.size) {
      match packing.layout[party] {
        some(run) => is_in(party, group) and choices[party].has(run) and run.end <= packing.end
        none => not is_in(party, group)
      }
    }
}

spec fn are_packings_of(group: Group, packings: [Packing], choices: [List<Run>]) -> Bool {
  every packing in packings { is_packing_of(group, packing, choices) }
}

// One of the packings ends as soon, and costs as little.
spec fn is_matched(packings: [Packing], end: Int, cost: Int) -> Bool {
  any packing in packings { packing.end <= end and packing.cost <= cost }
}

// Putting any of the runs after `others` would be no better than something that was found.
spec fn follows(found: [Packing], others: Packing, runs: [Run]) -> Bool {
  every run in runs {
    run.start < others.end or is_matched(found, run.end, others.cost + run.cost)
  }
}

spec fn follows_each(found: [Packing], rest: [Packing], runs: [Run]) -> Bool {
  every others in rest { follows(found, others, runs) }
}

spec fn misses_none(
  group: Group,
  found: [Packing],
  packings: [List<Packing>],
  choices: [List<Run>],
) -> Bool {
  every party in 0..min(most_parties, choices.size) {
    if is_in(party, group) {
      without(party, group) < packings.size
        and follows_each(found, packings[without(party, group)], choices[party])
    }
  }
}

spec fn extends(packing: Packing, others: Packing, party: Member, runs: [Run]) -> Bool {
  party < others.layout.size and any run in runs {
    run.start >= others.end
      and packing.end == run.end
      and packing.cost == others.cost + run.cost
      and packing.layout == others.layout.with_item_at(party, some(run))
  }
}

proof fn extension_is_packing(
  packing: Packing,
  others: Packing,
  party: Member,
  group: Group,
  choices: [List<Run>],
) {
  require party < choices.size <= most_parties and is_in(party, group)
  require is_packing_of(without(party, group), others, choices)
  require extends(packing, others, party, choices[party])
  claim is_packing_of(group, packing, choices)
}

// Take the group's last run out of any layout. What's left is matched, by induction, and that run
// was tried after the match.
proof fn nothing_is_better(
  layout: [Run?],
  group: Group,
  end: Size,
  packings: [List<Packing>],
  choices: [List<Run>],
) {
  require layout.size == choices.size <= most_parties and has_no_overlap(layout)
  require group < packings.size and is_matched(packings[0], 0, 0)
  require every done in 0..min(group_count, packings.size) {
    misses_none(done, packings[done], packings, choices)
  }

  require every party in 0..most_parties {
    if is_in(party, group) {
      party < layout.size
        and layout[party] is some(run)
        and choices[party].has(run)
        and run.end <= end
    }
  }

  claim is_matched(packings[group], end, cost_of(layout))
  decreases end

  if end == 0 { return }
  parties = range_list(0, layout.size)
  ending_there = parties.first_where(party => is_in(party, group) and layout[party]?.end == end)
  if ending_there is some(last) and layout[last] is some(run) {
    rest = layout.with_item_at(last, none)
    nothing_is_better(rest, without(last, group), run.start, packings, choices)
  } else {
    nothing_is_better(layout, group, end - 1, packings, choices)
  }
}
