// Chooses who sits where, in four steps. The most important comes first.
//
// 1. Going down the list, a party is seated if it fits along with all those seated above it.
// 2. As many single seats as possible are reserved, up to the number asked for.
// 3. Each party in turn gets its best run that keeps 1 and 2, and its Deaf members get the best
//    seats in that.
// 4. Singles get the kept seats, and then the best that are left.
//
// free_runs.stet says where a party could sit, and ranking.stet what's best.
part reservation_proof

import ./capacity { headcount }
import ./free_runs { choices_for }
import ./packing { Run, cost_of, total_cost }
import ./party_promises { availability, deaf_in, is_layout, singles_beside }
import ./priority
import ./ranking { best_first, best_of, deaf_seats, indexes_of, rank }
import ./room { Room }
import ./seating { Seat }
import ./verdict { Verdict }

// Returns each party's run, or none if it's unseated.
pub fn seat_parties(room: Room, seats: [Seat], verdicts: [Verdict]) -> List<Run?> {
  require verdicts.size == seats.size
  claim is_layout(result, room.parties, seats, availability(verdicts))
  claim party_promises.leaves_nobody_out(result, room, seats, availability(verdicts))
  claim party_promises.leaves_most_for_singles(result, room, seats, availability(verdicts))
  claim party_promises.has_best_runs(result, room, seats, verdicts)
  claim headcount(room, seats, availability(verdicts))
    == deaf_in(result, room.parties) + singles_beside(result, room, availability(verdicts))

  is_available = verdicts.map(verdict => verdict.is_available())
  choices = choices_for(room.parties, seats, is_available)

  // Step 1 says who's seated.
  cheapest = priority.admit(choices)

  // By step 2, the parties may only use the available seats that the singles don't need.
  budget = max(total_cost(cheapest), is_available.count(it => it) - room.requested)

  // Step 3 says where each party sits.
  ranked = List.filled_by(choices.size, index => {
    best_first(choices[index], room.parties[index], verdicts, room.limits)
  })

  layout = priority.settle(ranked, cheapest, budget)
  proof layout_keeps_rules(room, seats, verdicts, is_available, ranked, budget, layout)
  layout
}

// Returns the seats of all the Deaf attendees, in the order that they were set out. The rest of a
// run is for companions.
pub fn reserve(room: Room, seats: [Seat], verdicts: [Verdict], layout: [Run?]) -> List<Size> {
  proved require verdicts.size == seats.size
    and is_layout(layout, room.parties, seats, availability(verdicts))
  claim result.size
    == deaf_in(layout, room.parties) + singles_beside(layout, room, availability(verdicts))
  claim party_promises.seats_each_member(result, layout, room.parties)
  claim every index in result { index < verdicts.size and verdicts[index].is_available() }

  // No seat is counted twice.
  claim every index in result { result.count(other => other == index) == 1 }
  claim party_promises.are_best_seats(result, layout, verdicts, room.limits)
  claim if verdicts.map(verdict => verdict.seat) == seats
      and seats.count(seat => seat.is_kept) <= room.requested {
    party_promises.has_kept_seats(result, verdicts)
  }

  members = seats_of_members(room, seats, verdicts, layout)

  // This is step 4, since `best_of` puts kept seats first.
  spare = seats_outside_runs(room, seats, verdicts, layout)
  singles = best_of(spare, room.requested, verdicts, room.limits)
  proof singles_keep_rules(room, seats, verdicts, layout, members, spare, singles)
  (members + singles).sorted()
}

// Returns the seats of the seated parties' Deaf members.
fn seats_of_members(room: Room, seats: [Seat], verdicts: [Verdict], layout: [Run?]) -> List<Size> {
  proved require is_layout_for(layout, room, seats, verdicts)
  claim are_members_seats(result, layout.size, room, verdicts, layout)

  var members = List<Size>()
  for party, given in layout {
    invariant are_members_seats(members, party, room, verdicts, layout)

    run = given else continue
    deaf = deaf_seats(run, room.parties[party], verdicts, room.limits)
    proof party_keeps_rules(room, seats, verdicts, layout, party, run, members, deaf)
    members.extend(deaf)
  }

  members
}

// Returns the available seats that are left for the singles.
fn seats_outside_runs(
  room: Room,
  seats: [Seat],
  verdicts: [Verdict],
  layout: [Run?],
) -> List<Size> {
  proved require is_layout_for(layout, room, seats, verdicts)
  claim are_spare_seats(result, verdicts, layout)

  var is_spare = verdicts.map(verdict => verdict.is_available())
  for party, given in layout {
    invariant marks_spare_seats(is_spare, party, verdicts, layout)

    run = given else continue
    prove is_spare[run.start..run.end] == availability(verdicts)[run.start..run.end]
    cross_off(edit is_spare, run)
  }

  indexes_of(is_spare, 0)
}

fn cross_off(edit is_spare: List<Bool>, run: Run) {
  require run.end <= is_spare.size
  claim is_spare.size == old is_spare.size
  claim every index, was_spare in old is_spare {
    is_spare[index] == (was_spare and not run.has(index))
  }

  claim is_spare.count(it => it)
    == (old is_spare).count(it => it) - (old is_spare)[run.start..run.end].count(it => it)

  for index in run.start..run.end { is_spare[index] = false }
}
