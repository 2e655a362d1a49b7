// What it means for parties to be seated by the rules. Like promises.stet, none of it runs.
import ./packing { Run, cost_of, has_no_overlap }
import ./priority { agree_before, keeps_seated }
import ./promises
import ./ranking
import ./room { Limits, Party, Room }
import ./seating { Seat }
import ./verdict { Verdict }

// Says of each seat whether it's recommended and not taken.
pub spec fn availability(verdicts: [Verdict]) -> [Bool] {
  verdicts.map(verdict => verdict.reasons.is_empty() and not verdict.seat.is_taken)
}

// The run has a chair for everyone, side by side in one row of one block. None is taken or kept,
// and enough are available.
pub spec fn suits(
  run: Run,
  deaf: Int,
  companions: Int,
  seats: [Seat],
  is_available: [Bool],
) -> Bool {
  run.end <= min(seats.size, is_available.size)
    and run.end - run.start == deaf + companions
    and run.cost == is_available[run.start..run.end].count(it => it)
    and run.cost >= deaf
    and every index in run.start..run.end {
      (first, seat) = (seats[run.start].chair, seats[index])
      not seat.is_taken
        and not seat.is_kept
        and seat.chair.block == first.block
        and seat.chair.slot.row == first.slot.row
        and seat.chair.slot.column - first.slot.column == index - run.start
    }
}

// Each party is unseated, or has a run that suits it, and that no other party has a seat of.
pub spec fn is_layout(
  layout: [Run?],
  parties: [Party],
  seats: [Seat],
  is_available: [Bool],
) -> Bool {
  layout.size == parties.size and has_no_overlap(layout) and every index, party in parties {
    if layout[index] is some(run) {
      suits(run, party.deaf, party.companions, seats, is_available)
    }
  }
}

// However the parties that are seated above an unseated one might move, it wouldn't fit.
pub spec fn leaves_nobody_out(
  layout: [Run?],
  room: Room,
  seats: [Seat],
  is_available: [Bool],
) -> Bool {
  opaque

  every other: List<Run?> {
    every party in 0..min(layout.size, other.size) {
      if layout[party] is none
          and is_layout(other, room.parties, seats, is_available)
          and keeps_seated(other, layout, party) {
        other[party] is none
      }
    }
  }
}

pub spec fn deaf_in(layout: [Run?], parties: [Party]) -> Int {
  range_list(0, min(layout.size, parties.size))
    .sum(index => if layout[index] is none { 0 } else { parties[index].deaf })
}

// Singles get the available seats outside the runs, up to the number asked for.
pub spec fn singles_beside(layout: [Run?], room: Room, is_available: [Bool]) -> Int {
  min(room.requested, is_available.count(it => it) - cost_of(layout))
}

// However the seated parties might move, there would be no more single seats.
pub spec fn leaves_most_for_singles(
  layout: [Run?],
  room: Room,
  seats: [Seat],
  is_available: [Bool],
) -> Bool {
  opaque

  every other: List<Run?> {
    if is_layout(other, room.parties, seats, is_available)
        and keeps_seated(other, layout, layout.size) {
      singles_beside(other, room, is_available) <= singles_beside(layout, room, is_available)
    }
  }
}

// No party could have a better run without moving one above it, unseating one or losing a single.
pub spec fn has_best_runs(layout: [Run?], room: Room, seats: [Seat], verdicts: [Verdict]) -> Bool {
  opaque

  is_available = availability(verdicts)
  every other: List<Run?> {
    every party in 0..min(room.parties.size, min(layout.size, other.size)) {
      if is_layout(other, room.parties, seats, is_available)
          and keeps_seated(other, layout, layout.size)
          and singles_beside(other, room, is_available)
            >= singles_beside(layout, room, is_available)
          and agree_before(other, layout, party)
          and layout[party] is some(own)
          and other[party] is some(rival) {
        ranking.rank(own, room.parties[party], verdicts, room.limits)
          <= ranking.rank(rival, room.parties[party], verdicts, room.limits)
      }
    }
  }
}

// Each seated party's run has a reserved seat for each of its Deaf members.
pub spec fn seats_each_member(reserved: [Size], layout: [Run?], parties: [Party]) -> Bool {
  every index in 0..min(layout.size, parties.size) {
    if layout[index] is some(run) { reserved.count(seat => run.has(seat)) == parties[index].deaf }
  }
}

// Within each run, and among the seats outside them all, no available seat that isn't reserved is
// a better choice than one that is, unless that one is kept.
pub spec fn are_best_seats(
  reserved: [Size],
  layout: [Run?],
  verdicts: [Verdict],
  limits: Limits,
) -> Bool {
  every chosen in reserved {
    every spare, verdict in verdicts {
      if chosen < verdicts.size
          and not verdicts[chosen].seat.is_kept
          and verdict.is_available()
          and not reserved.has(spare)
          and are_alike(chosen, spare, layout) {
        not promises.is_better(verdict, verdicts[chosen], limits)
      }
    }
  }
}

// Each kept seat that's available is reserved.
pub spec fn has_kept_seats(reserved: [Size], verdicts: [Verdict]) -> Bool {
  every index, verdict in verdicts {
    if verdict.seat.is_kept and verdict.is_available() { reserved.has(index) }
  }
}

pub spec fn are_alike(one: Int, other: Int, layout: [Run?]) -> Bool {
  every given in layout {
    if given is some(run) { run.has(one) == run.has(other) }
  }
}
