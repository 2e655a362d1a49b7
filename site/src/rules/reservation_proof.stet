// Why the code in reservation.stet follows the four steps at its top. None of it runs.
part of reservation

// Each party's choices are just the runs that suit it, so what priority.stet proves of the choices
// is true of every way to seat the parties.
proof fn layout_keeps_rules(
  room: Room,
  seats: [Seat],
  verdicts: [Verdict],
  is_available: [Bool],
  ranked: [List<Run>],
  budget: Int,
  layout: [Run?],
) {
  require verdicts.size == seats.size and is_available == availability(verdicts)

  spec choices = choices_for(room.parties, seats, is_available)
  spec cheapest = priority.admit(choices)

  require budget == max(cost_of(cheapest), is_available.count(it => it) - room.requested)
  require ranked.size == choices.size and every party, runs in choices {
    ranked[party] == best_first(runs, room.parties[party], verdicts, room.limits)
  }

  require layout == priority.settle(ranked, cheapest, budget)

  claim is_layout(layout, room.parties, seats, availability(verdicts))
  claim party_promises.leaves_nobody_out(layout, room, seats, availability(verdicts))
  claim party_promises.leaves_most_for_singles(layout, room, seats, availability(verdicts))
  claim party_promises.has_best_runs(layout, room, seats, verdicts)
  claim headcount(room, seats, availability(verdicts))
    == deaf_in(layout, room.parties) + singles_beside(layout, room, availability(verdicts))

  prove every other: List<Run?> {
    priority.is_possible(other, choices) == is_layout(other, room.parties, seats, is_available)
  }

  prove every other: List<Run?> {
    priority.is_possible(other, ranked) == priority.is_possible(other, choices)
  }

  prove cost_of(cheapest) <= cost_of(layout)
  prove every other: List<Run?> {
    if is_layout(other, room.parties, seats, is_available)
        and priority.keeps_seated(other, layout, layout.size)
        and singles_beside(other, room, is_available)
          >= singles_beside(layout, room, is_available) {
      priority.is_rival(other, cheapest, ranked, budget)
    }
  }

  prove every party, runs in ranked {
    every own: Run {
      every rival in runs {
        if priority.is_no_later(own, rival, runs) {
          rank(own, room.parties[party], verdicts, room.limits)
            <= rank(rival, room.parties[party], verdicts, room.limits)
        }
      }
    }
  }
}

spec fn is_layout_for(layout: [Run?], room: Room, seats: [Seat], verdicts: [Verdict]) -> Bool {
  verdicts.size == seats.size and is_layout(layout, room.parties, seats, availability(verdicts))
}

// The seat is in the run of one of the parties before `end`.
spec fn is_in_a_run(seat: Int, layout: [Run?], end: Int) -> Bool {
  any party in 0..min(end, layout.size) { layout[party] is some(run) and run.has(seat) }
}

spec fn has_no_repeats(indexes: [Size]) -> Bool {
  every index: Size { indexes.count(other => other == index) <= 1 }
}

// They're the best seats in the runs of the parties before `end`, one for each Deaf member.
spec fn are_members_seats(
  members: [Size],
  end: Size,
  room: Room,
  verdicts: [Verdict],
  layout: [Run?],
) -> Bool {
  end <= room.parties.size
    and members.size == deaf_in(layout, room.parties[..end])
    and has_no_repeats(members)
    and party_promises.seats_each_member(members, layout, room.parties[..end])
    and party_promises.are_best_seats(members, layout, verdicts, room.limits)
    and every index in members {
      index < verdicts.size and verdicts[index].is_available() and is_in_a_run(index, layout, end)
    }
}

// No two runs overlap, so adding one party's seats changes nothing for the others.
proof fn party_keeps_rules(
  room: Room,
  seats: [Seat],
  verdicts: [Verdict],
  layout: [Run?],
  party: Size,
  run: Run,
  members: [Size],
  deaf: [Size],
) {
  require is_layout_for(layout, room, seats, verdicts)
    and party < layout.size
    and layout[party] == some(run)
  require are_members_seats(members, party, room, verdicts, layout)
  require deaf == deaf_seats(run, room.parties[party], verdicts, room.limits)
  claim are_members_seats(members + deaf, party + 1, room, verdicts, layout)

  prove deaf.size == room.parties[party].deaf and deaf.count(seat => run.has(seat)) == deaf.size
  prove every seat in members { not run.has(seat) }
  prove members.count(seat => run.has(seat)) == 0
  prove every done in 0..party {
    if layout[done] is some(earlier) { deaf.count(seat => earlier.has(seat)) == 0 }
  }

  prove party_promises.are_best_seats(deaf, layout, verdicts, room.limits)
}

// It's true for just the available seats outside the runs of the parties before `end`.
spec fn marks_spare_seats(
  is_spare: [Bool],
  end: Size,
  verdicts: [Verdict],
  layout: [Run?],
) -> Bool {
  end <= layout.size
    and is_spare.size == verdicts.size
    and is_spare.count(it => it) == availability(verdicts).count(it => it) - cost_of(layout[..end])
    and every index, verdict in verdicts {
      is_spare[index] == (verdict.is_available() and not is_in_a_run(index, layout, end))
    }
}

// They're the available seats outside all the runs, once each.
spec fn are_spare_seats(spare: [Size], verdicts: [Verdict], layout: [Run?]) -> Bool {
  spare.size == availability(verdicts).count(it => it) - cost_of(layout)
    and has_no_repeats(spare)
    and (every index in spare { index < verdicts.size })
    and every index, verdict in verdicts {
      spare.has(index) == (verdict.is_available() and not is_in_a_run(index, layout, layout.size))
    }
}

// The singles are outside every run, so they change nothing for the parties either.
proof fn singles_keep_rules(
  room: Room,
  seats: [Seat],
  verdicts: [Verdict],
  layout: [Run?],
  members: [Size],
  spare: [Size],
  singles: [Size],
) {
  require is_layout_for(layout, room, seats, verdicts)
  require are_members_seats(members, layout.size, room, verdicts, layout)
  require are_spare_seats(spare, verdicts, layout)
  require singles == best_of(spare, room.requested, verdicts, room.limits)

  spec has_enough = verdicts.map(verdict => verdict.seat) == seats
    and seats.count(seat => seat.is_kept) <= room.requested
  claim has_no_repeats(members + singles)
  claim party_promises.seats_each_member(members + singles, layout, room.parties)
  claim party_promises.are_best_seats(members + singles, layout, verdicts, room.limits)
  claim if has_enough { party_promises.has_kept_seats(members + singles, verdicts) }

  // No run has a kept seat, so those that pass are all spare, and there's a single for each.
  no_more_are_kept(spare, verdicts, verdicts.size)

  prove if has_enough { party_promises.has_kept_seats(spare, verdicts) } by {
    prove every index, seat in seats {
      if seat.is_kept { not is_in_a_run(index, layout, layout.size) }
    }
  }

  prove if has_enough { party_promises.has_kept_seats(singles, verdicts) }
  prove every seat in singles { not is_in_a_run(seat, layout, layout.size) }
  prove every given in layout {
    if given is some(run) { singles.count(seat => run.has(seat)) == 0 }
  }

  prove party_promises.are_best_seats(singles, layout, verdicts, room.limits)
}

// A pool that has no seat twice has no more kept seats than the room does.
proof fn no_more_are_kept(pool: [Size], verdicts: [Verdict], end: Size) {
  require end <= verdicts.size and every index in pool { index < verdicts.size }
  require every index: Size { pool.count(other => other == index) <= 1 }
  claim pool.count(index => index < end and verdicts[index].seat.is_kept)
    <= verdicts[..end].count(verdict => verdict.seat.is_kept)

  if end > 0 {
    last: Size = end - 1
    no_more_are_kept(pool, verdicts, last)
    prove pool.count(index => index < end and verdicts[index].seat.is_kept)
      == pool.count(index => index < last and verdicts[index].seat.is_kept)
        + if verdicts[last].seat.is_kept { pool.count(other => other == last) } else { 0 }
  }
}
