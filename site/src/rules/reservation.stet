// Chooses who sits where.
import ./glance { Glance }
import ./packing { Run, cost_of, total_cost }
import ./party_promises { availability, deaf_in, is_layout, singles_beside, suits }
import ./priority
import ./promises
import ./room { CompanionCount, DeafCount, Limits, Parties, Party, Room }
import ./seating { Seat }
import ./verdict { Verdict }

// Returns each party's run, or none if it's unseated.
pub fn seat_parties(room: Room, seats: [Seat], verdicts: [Verdict]) -> List<Run?> {
  require verdicts.size == seats.size
  claim is_layout(result, room.parties, seats, availability(verdicts))
  claim party_promises.leaves_nobody_out(result, room, seats, availability(verdicts))
  claim party_promises.leaves_most_for_singles(result, room, seats, availability(verdicts))
  claim party_promises.has_best_runs(result, room, seats, verdicts)
  claim headcount(room, seats, availability(verdicts))
    == deaf_in(result, room.parties) + singles_beside(result, room, availability(verdicts))

  is_available = verdicts.map(verdict => verdict.is_available())
  prove is_available == availability(verdicts)
  choices = choices_for(room.parties, seats, is_available)
  cheapest = priority.admit(choices)

  // The parties may use whatever the singles don't need.
  budget = max(total_cost(cheapest), is_available.count(it => it) - room.requested)
  ranked = List.filled_by(choices.size, index => {
    best_first(choices[index], room.parties[index], verdicts, room.limits)
  })

  prove every other: List<Run?> {
    priority.is_possible(other, choices) == is_layout(other, room.parties, seats, is_available)
  }

  prove every other: List<Run?> {
    priority.is_possible(other, ranked) == priority.is_possible(other, choices)
  }

  layout = priority.settle(ranked, cheapest, budget)
  prove deaf_in(layout, room.parties) == deaf_in(cheapest, room.parties)
  prove cost_of(cheapest) <= cost_of(layout)
  prove singles_beside(layout, room, is_available) == singles_beside(cheapest, room, is_available)
  prove every other: List<Run?> {
    if is_layout(other, room.parties, seats, is_available)
        and priority.keeps_seated(other, layout, layout.size)
        and singles_beside(other, room, is_available)
          >= singles_beside(layout, room, is_available) {
      priority.is_rival(other, cheapest, ranked, budget)
    }
  }

  prove every party, runs in ranked {
    every own: Run {
      every rival in runs {
        if priority.is_no_later(own, rival, runs) {
          rank(own, room.parties[party], verdicts, room.limits)
            <= rank(rival, room.parties[party], verdicts, room.limits)
        }
      }
    }
  }

  layout
}

// Returns the seats of all the Deaf attendees, in the order that they were set out. The rest of a
// run is for companions.
pub fn reserve(room: Room, seats: [Seat], verdicts: [Verdict], layout: [Run?]) -> List<Size> {
  proved require verdicts.size == seats.size
    and is_layout(layout, room.parties, seats, availability(verdicts))
  claim result.size
    == deaf_in(layout, room.parties) + singles_beside(layout, room, availability(verdicts))
  claim party_promises.seats_each_member(result, layout, room.parties)
  claim every index in result { index < verdicts.size and verdicts[index].is_available() }

  // No seat is counted twice.
  claim every index in result { result.count(other => other == index) == 1 }
  claim party_promises.are_best_seats(result, layout, verdicts, room.limits)
  claim if verdicts.map(verdict => verdict.seat) == seats
      and seats.count(seat => seat.is_kept) <= room.requested {
    party_promises.has_kept_seats(result, verdicts)
  }

  var chosen = List<Size>(), is_spare = verdicts.map(verdict => verdict.is_available())
  for party, given in layout {
    invariant is_spare.size == verdicts.size
    invariant every index, verdict in verdicts {
      is_spare[index] == (verdict.is_available() and not is_in_a_run(index, layout, party))
    }

    invariant is_spare.count(it => it)
      == availability(verdicts).count(it => it) - cost_of(layout[..party])
    invariant chosen.size == deaf_in(layout, room.parties[..party])
    invariant every index in chosen {
      index < verdicts.size and verdicts[index].is_available() and is_in_a_run(index, layout, party)
    }

    invariant every index: Size { chosen.count(other => other == index) <= 1 }
    invariant party_promises.seats_each_member(chosen, layout, room.parties[..party])
    invariant party_promises.are_best_seats(chosen, layout, verdicts, room.limits)

    run = given else continue
    prove is_spare[run.start..run.end] == availability(verdicts)[run.start..run.end]
    deaf = deaf_seats(run, room.parties[party], verdicts, room.limits)
    prove deaf.size == room.parties[party].deaf and deaf.count(seat => run.has(seat)) == deaf.size
    prove every seat in chosen { not run.has(seat) }
    prove chosen.count(seat => run.has(seat)) == 0
    prove every done in 0..party {
      if layout[done] is some(earlier) { deaf.count(seat => earlier.has(seat)) == 0 }
    }

    prove party_promises.are_best_seats(deaf, layout, verdicts, room.limits)
    chosen.extend(deaf)
    cross_off(edit is_spare, run)
  }

  pool = indexes_of(is_spare, 0)

  // No run has a kept seat, so those that pass are all in the pool, and there's a single for each.
  proof no_more_are_kept(pool, verdicts, verdicts.size)
  spec has_enough = verdicts.map(verdict => verdict.seat) == seats
    and seats.count(seat => seat.is_kept) <= room.requested
  prove if has_enough {
    pool.count(index => verdicts[index].seat.is_kept) <= room.requested
  } by {
    prove pool.count(index => verdicts[index].seat.is_kept)
      == pool.count(index => index < verdicts.size and verdicts[index].seat.is_kept)
    prove verdicts[..verdicts.size] == verdicts
  }

  prove if has_enough { party_promises.has_kept_seats(pool, verdicts) } by {
    prove every index, seat in seats {
      if seat.is_kept { not is_in_a_run(index, layout, layout.size) }
    }
  }

  singles = best_of(pool, room.requested, verdicts, room.limits)
  prove if has_enough { party_promises.has_kept_seats(singles, verdicts) }
  prove every seat in singles { is_spare[seat] }

  prove every given in layout {
    if given is some(run) { singles.count(seat => run.has(seat)) == 0 }
  }

  prove party_promises.are_best_seats(singles, layout, verdicts, room.limits)
  chosen.extend(singles)
  prove party_promises.seats_each_member(chosen, layout, room.parties)
  prove party_promises.are_best_seats(chosen, layout, verdicts, room.limits)
  prove every index: Size { chosen.count(other => other == index) <= 1 }
  prove if has_enough { party_promises.has_kept_seats(chosen, verdicts) }
  chosen.sort()
  chosen
}

// A pool that has no seat twice has no more kept seats than the room does.
proof fn no_more_are_kept(pool: [Size], verdicts: [Verdict], end: Size) {
  require end <= verdicts.size and every index in pool { index < verdicts.size }
  require every index: Size { pool.count(other => other == index) <= 1 }
  claim pool.count(index => index < end and verdicts[index].seat.is_kept)
    <= verdicts[..end].count(verdict => verdict.seat.is_kept)

  if end > 0 {
    last: Size = end - 1
    no_more_are_kept(pool, verdicts, last)
    prove pool.count(index => index < end and verdicts[index].seat.is_kept)
      == pool.count(index => index < last and verdicts[index].seat.is_kept)
        + if verdicts[last].seat.is_kept { pool.count(other => other == last) } else { 0 }
  }
}

// The seat is in the run of one of the parties before `end`.
spec fn is_in_a_run(seat: Int, layout: [Run?], end: Int) -> Bool {
  any party in 0..min(end, layout.size) { layout[party] is some(run) and run.has(seat) }
}

fn cross_off(edit is_spare: List<Bool>, run: Run) {
  require run.end <= is_spare.size
  claim is_spare.size == old is_spare.size
  claim every index, was_spare in old is_spare {
    is_spare[index] == (was_spare and not run.has(index))
  }

  claim is_spare.count(it => it)
    == (old is_spare).count(it => it) - (old is_spare)[run.start..run.end].count(it => it)

  for index in run.start..run.end { is_spare[index] = false }
}

// What a room has to give, whatever the number of single seats. `in_parties` counts the Deaf
// members who are seated, and `spare` the most available seats that they can leave.
pub data Capacity { available_count: Int, in_parties: Int, spare: Int }

// This is much quicker than seating everyone, and needn't know how good each available seat is.
pub fn capacity(parties: Parties, seats: [Seat], is_available: [Bool]) -> Capacity {
  require is_available.size == seats.size
  spec cheapest = priority.admit(choices_for(parties, seats, is_available))
  claim never panics
  claim result.available_count == is_available.count(it => it)
  claim result.in_parties == deaf_in(cheapest, parties)
  claim result.spare == result.available_count - cost_of(cheapest)

  layout = priority.admit(choices_for(parties, seats, is_available))
  available_count = is_available.count(it => it)
  var in_parties = 0
  for index, party in parties {
    invariant in_parties == deaf_in(layout, parties[..index]) and 0 <= in_parties <= 8 * index

    if layout[index] is not none { in_parties += party.deaf }
  }

  Capacity { available_count, in_parties, spare: available_count - total_cost(layout) }
}

pub fn Capacity.shortfall(self, room: Room) -> Int {
  room.deaf_count() - @in_parties - min(room.requested, @spare)
}

// Returns how many Deaf attendees get a seat, which depends only on the first two rules.
pub spec fn headcount(room: Room, seats: [Seat], is_available: [Bool]) -> Int {
  cheapest = priority.admit(choices_for(room.parties, seats, is_available))
  deaf_in(cheapest, room.parties) + singles_beside(cheapest, room, is_available)
}

// A capacity gives that count, whatever the parties were called when it was worked out.
pub proof fn capacity_is_exact(
  found: Capacity,
  parties: Parties,
  room: Room,
  seats: [Seat],
  is_available: [Bool],
) {
  require is_available.size == seats.size and parties.size == room.parties.size
  require every index, party in parties {
    party.deaf == room.parties[index].deaf and party.companions == room.parties[index].companions
  }

  require capacity(parties, seats, is_available) == found
  claim headcount(room, seats, is_available) == found.in_parties + min(room.requested, found.spare)
}

// Returns every run that each party could have to itself.
fn choices_for(parties: [Party], seats: [Seat], is_available: [Bool]) -> List<List<Run>> {
  require is_available.size == seats.size

  parties.map(party => runs_for(party.deaf, party.companions, seats, is_available))
}

fn runs_for(
  deaf: DeafCount,
  companions: CompanionCount,
  seats: [Seat],
  is_available: [Bool],
) -> List<Run> {
  require is_available.size == seats.size
  claim never panics
  claim every run: Run {
    result.has(run) == suits(run, deaf, companions, seats, is_available)
  }

  size = deaf + companions
  var runs = List<Run>()
  for start in 0..seats.size - size + 1 {
    invariant every run: Run {
      runs.has(run) == (run.start < start and suits(run, deaf, companions, seats, is_available))
    }

    end = start + size
    cost = is_available[start..end].count(it => it)
    if cost >= deaf and are_free_neighbours(seats[start..end]) {
      runs.push(Run { start, end, cost })
    }
  }

  runs
}

fn are_free_neighbours(seats: [Seat]) -> Bool {
  for position, seat in seats {
    is_in_line = seat.chair.block == seats[0].chair.block
      and seat.chair.slot.row == seats[0].chair.slot.row
      and seat.chair.slot.column.checked_sub(seats[0].chair.slot.column) == position
    if seat.is_taken or seat.is_kept or not is_in_line { return false }
  }

  true
}

fn best_first(runs: [Run], party: Party, verdicts: [Verdict], limits: Limits) -> List<Run> {
  proved require every run in runs { run.end <= verdicts.size }
  claim never panics
  claim every run: Run { result.has(run) == runs.has(run) }
  claim every later in 0..result.size {
    every earlier in 0..=later {
      rank(result[earlier], party, verdicts, limits) <= rank(result[later], party, verdicts, limits)
    }
  }

  runs
    .map(run => (rank(run, party, verdicts, limits), run))
    .sorted_by(ranked => ranked.0)
    .map(ranked => ranked.1)
}

// A lower rank is better, and each field counts only if those before it tie.
pub data Rank { flagged: Int, for_companions: Int, effort: Int, start: Int }
Rank is Ordered

pub fn rank(run: Run, party: Party, verdicts: [Verdict], limits: Limits) -> Rank {
  require run.end <= verdicts.size
  claim never panics

  deaf = deaf_seats(run, party, verdicts, limits)
  Rank {
    flagged: deaf.count(index => verdicts[index].is_flagged()),
    for_companions: run.cost - party.deaf,
    effort: deaf.sum(index => effort(verdicts[index].glance, limits)),
    start: run.start,
  }
}

fn deaf_seats(run: Run, party: Party, verdicts: [Verdict], limits: Limits) -> List<Size> {
  require run.end <= verdicts.size
  claim result.size == min(party.deaf, availability(verdicts)[run.start..run.end].count(it => it))
  claim every index in result { run.has(index) and verdicts[index].is_available() }
  claim every index: Size { result.count(other => other == index) <= 1 }
  claim every chosen in result {
    every spare in run.start..run.end {
      if verdicts[spare].is_available() and not result.has(spare) {
        verdicts[chosen].seat.is_kept
          or not promises.is_better(verdicts[spare], verdicts[chosen], limits)
      }
    }
  }

  is_available = verdicts[run.start..run.end].map(verdict => verdict.is_available())
  prove is_available == availability(verdicts)[run.start..run.end]
  best_of(indexes_of(is_available, run.start), party.deaf, verdicts, limits)
}

// Returns where the true ones are, counting from `first`.
fn indexes_of(answers: [Bool], first: Size) -> List<Size> {
  require first + answers.size <= Size.largest()
  claim result.size == answers.count(it => it)
  claim every index in result { answers.get(index - first) == true }
  claim every position, answer in answers {
    if answer { result.has(first + position) }
  }

  claim every index: Size {
    result.count(other => other == index) == Int(answers.get(index - first) == true)
  }

  var found = List<Size>()
  for position, answer in answers {
    if answer { found.push(first + position) }
  }

  found
}

// Kept seats come first. After them, a view with room to spare comes before an easier one that
// depends on who sits nearby.
fn best_of(pool: [Size], wanted: Size, verdicts: [Verdict], limits: Limits) -> List<Size> {
  proved require every index in pool { index < verdicts.size }
  claim result.size == min(wanted, pool.size)
  claim every index: Size {
    result.count(other => other == index) <= pool.count(other => other == index)
  }

  claim every index in result { pool.has(index) }
  claim every chosen in result {
    every spare in pool {
      result.has(spare)
        or verdicts[chosen].seat.is_kept
        or not promises.is_better(verdicts[spare], verdicts[chosen], limits)
    }
  }

  claim if pool.count(index => verdicts[index].seat.is_kept) <= wanted {
    every index in pool {
      if verdicts[index].seat.is_kept { result.has(index) }
    }
  }

  var chosen = pool.sorted_by(index => {
    verdict = verdicts[index]
    (not verdict.seat.is_kept, verdict.is_flagged(), effort(verdict.glance, limits))
  })

  // Only kept seats come before a kept one, so it's cut off only if there are too many.
  prove chosen.count(index => verdicts[index].seat.is_kept)
    == pool.count(index => verdicts[index].seat.is_kept)
  prove every position, seat in chosen {
    if verdicts[seat].seat.is_kept {
      position < chosen.count(index => verdicts[index].seat.is_kept)
    }
  } by {
    if verdicts[seat].seat.is_kept {
      prove chosen[..=position].count(index => verdicts[index].seat.is_kept) == position + 1
    }
  }

  chosen.truncate(wanted)
  chosen
}

// Adds up the share of each limit that a seat uses, in thousandths.
fn effort(angles: Glance, limits: Limits) -> Int {
  angles.to_speaker * 1000 / limits.speaker_swing
    + (angles.to_screen else 0) * 1000 / limits.screen_swing
    + angles.turn * 1000 / limits.turn
    + angles.distance * 1000 / limits.distance
}
