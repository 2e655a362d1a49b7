// Chooses who sits where.
import ./capacity { headcount }
import ./free_runs { choices_for }
import ./packing { Run, cost_of, total_cost }
import ./party_promises { availability, deaf_in, is_layout, singles_beside }
import ./priority
import ./ranking { best_first, best_of, deaf_seats, indexes_of, rank }
import ./room { Room }
import ./seating { Seat }
import ./verdict { Verdict }

// Returns each party's run, or none if it's unseated.
pub fn seat_parties(room: Room, seats: [Seat], verdicts: [Verdict]) -> List<Run?> {
  require verdicts.size == seats.size
  claim is_layout(result, room.parties, seats, availability(verdicts))
  claim party_promises.leaves_nobody_out(result, room, seats, availability(verdicts))
  claim party_promises.leaves_most_for_singles(result, room, seats, availability(verdicts))
  claim party_promises.has_best_runs(result, room, seats, verdicts)
  claim headcount(room, seats, availability(verdicts))
    == deaf_in(result, room.parties) + singles_beside(result, room, availability(verdicts))

  is_available = verdicts.map(verdict => verdict.is_available())
  prove is_available == availability(verdicts)
  choices = choices_for(room.parties, seats, is_available)
  cheapest = priority.admit(choices)

  // The parties may use whatever the singles don't need.
  budget = max(total_cost(cheapest), is_available.count(it => it) - room.requested)
  ranked = List.filled_by(choices.size, index => {
    best_first(choices[index], room.parties[index], verdicts, room.limits)
  })

  prove every other: List<Run?> {
    priority.is_possible(other, choices) == is_layout(other, room.parties, seats, is_available)
  }

  prove every other: List<Run?> {
    priority.is_possible(other, ranked) == priority.is_possible(other, choices)
  }

  layout = priority.settle(ranked, cheapest, budget)
  prove deaf_in(layout, room.parties) == deaf_in(cheapest, room.parties)
  prove cost_of(cheapest) <= cost_of(layout)
  prove singles_beside(layout, room, is_available) == singles_beside(cheapest, room, is_available)
  prove every other: List<Run?> {
    if is_layout(other, room.parties, seats, is_available)
        and priority.keeps_seated(other, layout, layout.size)
        and singles_beside(other, room, is_available)
          >= singles_beside(layout, room, is_available) {
      priority.is_rival(other, cheapest, ranked, budget)
    }
  }

  prove every party, runs in ranked {
    every own: Run {
      every rival in runs {
        if priority.is_no_later(own, rival, runs) {
          rank(own, room.parties[party], verdicts, room.limits)
            <= rank(rival, room.parties[party], verdicts, room.limits)
        }
      }
    }
  }

  layout
}

// Returns the seats of all the Deaf attendees, in the order that they were set out. The rest of a
// run is for companions.
pub fn reserve(room: Room, seats: [Seat], verdicts: [Verdict], layout: [Run?]) -> List<Size> {
  proved require verdicts.size == seats.size
    and is_layout(layout, room.parties, seats, availability(verdicts))
  claim result.size
    == deaf_in(layout, room.parties) + singles_beside(layout, room, availability(verdicts))
  claim party_promises.seats_each_member(result, layout, room.parties)
  claim every index in result { index < verdicts.size and verdicts[index].is_available() }

  // No seat is counted twice.
  claim every index in result { result.count(other => other == index) == 1 }
  claim party_promises.are_best_seats(result, layout, verdicts, room.limits)
  claim if verdicts.map(verdict => verdict.seat) == seats
      and seats.count(seat => seat.is_kept) <= room.requested {
    party_promises.has_kept_seats(result, verdicts)
  }

  var chosen = List<Size>(), is_spare = verdicts.map(verdict => verdict.is_available())
  for party, given in layout {
    invariant is_spare.size == verdicts.size
    invariant every index, verdict in verdicts {
      is_spare[index] == (verdict.is_available() and not is_in_a_run(index, layout, party))
    }

    invariant is_spare.count(it => it)
      == availability(verdicts).count(it => it) - cost_of(layout[..party])
    invariant chosen.size == deaf_in(layout, room.parties[..party])
    invariant every index in chosen {
      index < verdicts.size and verdicts[index].is_available() and is_in_a_run(index, layout, party)
    }

    invariant every index: Size { chosen.count(other => other == index) <= 1 }
    invariant party_promises.seats_each_member(chosen, layout, room.parties[..party])
    invariant party_promises.are_best_seats(chosen, layout, verdicts, room.limits)

    run = given else continue
    prove is_spare[run.start..run.end] == availability(verdicts)[run.start..run.end]
    deaf = deaf_seats(run, room.parties[party], verdicts, room.limits)
    prove deaf.size == room.parties[party].deaf and deaf.count(seat => run.has(seat)) == deaf.size
    prove every seat in chosen { not run.has(seat) }
    prove chosen.count(seat => run.has(seat)) == 0
    prove every done in 0..party {
      if layout[done] is some(earlier) { deaf.count(seat => earlier.has(seat)) == 0 }
    }

    prove party_promises.are_best_seats(deaf, layout, verdicts, room.limits)
    chosen.extend(deaf)
    cross_off(edit is_spare, run)
  }

  pool = indexes_of(is_spare, 0)

  // No run has a kept seat, so those that pass are all in the pool, and there's a single for each.
  proof no_more_are_kept(pool, verdicts, verdicts.size)
  spec has_enough = verdicts.map(verdict => verdict.seat) == seats
    and seats.count(seat => seat.is_kept) <= room.requested
  prove if has_enough {
    pool.count(index => verdicts[index].seat.is_kept) <= room.requested
  } by {
    prove pool.count(index => verdicts[index].seat.is_kept)
      == pool.count(index => index < verdicts.size and verdicts[index].seat.is_kept)
    prove verdicts[..verdicts.size] == verdicts
  }

  prove if has_enough { party_promises.has_kept_seats(pool, verdicts) } by {
    prove every index, seat in seats {
      if seat.is_kept { not is_in_a_run(index, layout, layout.size) }
    }
  }

  singles = best_of(pool, room.requested, verdicts, room.limits)
  prove if has_enough { party_promises.has_kept_seats(singles, verdicts) }
  prove every seat in singles { is_spare[seat] }

  prove every given in layout {
    if given is some(run) { singles.count(seat => run.has(seat)) == 0 }
  }

  prove party_promises.are_best_seats(singles, layout, verdicts, room.limits)
  chosen.extend(singles)
  prove party_promises.seats_each_member(chosen, layout, room.parties)
  prove party_promises.are_best_seats(chosen, layout, verdicts, room.limits)
  prove every index: Size { chosen.count(other => other == index) <= 1 }
  prove if has_enough { party_promises.has_kept_seats(chosen, verdicts) }
  chosen.sort()
  chosen
}

// A pool that has no seat twice has no more kept seats than the room does.
proof fn no_more_are_kept(pool: [Size], verdicts: [Verdict], end: Size) {
  require end <= verdicts.size and every index in pool { index < verdicts.size }
  require every index: Size { pool.count(other => other == index) <= 1 }
  claim pool.count(index => index < end and verdicts[index].seat.is_kept)
    <= verdicts[..end].count(verdict => verdict.seat.is_kept)

  if end > 0 {
    last: Size = end - 1
    no_more_are_kept(pool, verdicts, last)
    prove pool.count(index => index < end and verdicts[index].seat.is_kept)
      == pool.count(index => index < last and verdicts[index].seat.is_kept)
        + if verdicts[last].seat.is_kept { pool.count(other => other == last) } else { 0 }
  }
}

// The seat is in the run of one of the parties before `end`.
spec fn is_in_a_run(seat: Int, layout: [Run?], end: Int) -> Bool {
  any party in 0..min(end, layout.size) { layout[party] is some(run) and run.has(seat) }
}

fn cross_off(edit is_spare: List<Bool>, run: Run) {
  require run.end <= is_spare.size
  claim is_spare.size == old is_spare.size
  claim every index, was_spare in old is_spare {
    is_spare[index] == (was_spare and not run.has(index))
  }

  claim is_spare.count(it => it)
    == (old is_spare).count(it => it) - (old is_spare)[run.start..run.end].count(it => it)

  for index in run.start..run.end { is_spare[index] = false }
}
