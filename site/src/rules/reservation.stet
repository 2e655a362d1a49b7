// Chooses who sits where.
import ./glance { Glance }
import ./packing { Run, total_cost }
import ./priority
import ./promises
import ./room { Limits, Parties, Party, Room }
import ./seating { Seat }
import ./verdict { Verdict }

// `layout` has each party's run. `chosen` has the seats of all the Deaf attendees, as indexes in
// the order that the seats were set out, so the rest of a run is for companions.
pub data Reservation { layout: List<Run?>, chosen: List<Size> }

pub fn reserve(room: Room, seats: [Seat], verdicts: [Verdict]) -> Reservation {
  require verdicts.size == seats.size

  layout = seat_parties(room, seats, verdicts)
  spare = available_in(verdicts, 0, verdicts.size)
    .filter(index => packing.party_at(layout, index) is none)
  var chosen = best_of(spare, room.requested, verdicts, room.limits)
  for index, place in layout {
    if place is some(run) {
      chosen.extend(deaf_seats(run, room.parties[index], verdicts, room.limits))
    }
  }

  chosen.sort()
  Reservation { layout, chosen }
}

fn seat_parties(room: Room, seats: [Seat], verdicts: [Verdict]) -> List<Run?> {
  is_available = verdicts.map(verdict => verdict.is_available())
  choices = choices_for(room.parties, seats, is_available)
  cheapest = priority.admit(choices)

  // The parties may use whatever the singles don't need.
  budget = max(total_cost(cheapest), is_available.count(it => it) - room.requested)
  ranked = List.filled_by(choices.size, index => {
    best_first(choices[index], room.parties[index], verdicts, room.limits)
  })

  priority.settle(ranked, cheapest, budget)
}

// What a room has to give, whatever the number of single seats. `in_parties` counts the Deaf
// members who are seated, and `spare` the most recommended seats that they can leave.
pub data Capacity { recommended: Int, in_parties: Int, spare: Int }

// This is much quicker than `reserve`, and needn't know how good each recommended seat is.
pub fn capacity(parties: Parties, seats: [Seat], is_available: [Bool]) -> Capacity {
  require is_available.size == seats.size

  layout = priority.admit(choices_for(parties, seats, is_available))
  recommended = is_available.count(it => it)
  var in_parties = 0
  for index, party in parties {
    if layout[index] is not none { in_parties += party.deaf }
  }

  Capacity { recommended, in_parties, spare: recommended - total_cost(layout) }
}

pub fn Capacity.shortfall(self, room: Room) -> Int {
  room.deaf_count() - @in_parties - min(room.requested, @spare)
}

// Returns every run that each party could have to itself.
fn choices_for(parties: [Party], seats: [Seat], is_available: [Bool]) -> List<List<Run>> {
  require is_available.size == seats.size

  parties.map(party => runs_for(party, seats, is_available))
}

fn runs_for(party: Party, seats: [Seat], is_available: [Bool]) -> List<Run> {
  require is_available.size == seats.size

  size = party.deaf + party.companions
  var runs = List<Run>()
  for start in 0..seats.size - size + 1 {
    end = start + size
    cost = is_available[start..end].count(it => it)
    if cost >= party.deaf and are_free_neighbours(seats[start..end]) {
      runs.push(Run { start, end, cost })
    }
  }

  runs
}

fn are_free_neighbours(seats: [Seat]) -> Bool {
  for position, seat in seats {
    is_in_line = seat.block == seats[0].block
      and seat.slot.row == seats[0].slot.row
      and seat.slot.column == seats[0].slot.column + position
    if seat.is_taken or not is_in_line { return false }
  }

  true
}

fn best_first(runs: [Run], party: Party, verdicts: [Verdict], limits: Limits) -> List<Run> {
  runs
    .map(run => (rank(run, party, verdicts, limits), run))
    .sorted_by(ranked => ranked.0)
    .map(ranked => ranked.1)
}

// A lower rank is better, and each field counts only if those before it tie.
pub data Rank { flagged: Int, for_companions: Int, effort: Int, start: Int }
Rank is Ordered

pub fn rank(run: Run, party: Party, verdicts: [Verdict], limits: Limits) -> Rank {
  deaf = deaf_seats(run, party, verdicts, limits)
  Rank {
    flagged: deaf.count(index => verdicts[index].is_flagged()),
    for_companions: run.cost - party.deaf,
    effort: deaf.sum(index => effort(verdicts[index].glance, limits)),
    start: run.start,
  }
}

fn deaf_seats(run: Run, party: Party, verdicts: [Verdict], limits: Limits) -> List<Size> {
  best_of(available_in(verdicts, run.start, run.end), party.deaf, verdicts, limits)
}

fn available_in(verdicts: [Verdict], start: Size, end: Size) -> List<Size> {
  var found = List<Size>()
  for index in start..end {
    if verdicts[index].is_available() { found.push(index) }
  }

  found
}

// A view with room to spare comes before an easier one that depends on who sits nearby.
fn best_of(pool: [Size], wanted: Size, verdicts: [Verdict], limits: Limits) -> List<Size> {
  var chosen =
    pool.sorted_by(index => (verdicts[index].is_flagged(), effort(verdicts[index].glance, limits)))
  chosen.truncate(wanted)
  chosen
}

// Adds up the share of each limit that a seat uses, in thousandths.
fn effort(angles: Glance, limits: Limits) -> Int {
  angles.to_speaker * 1000 / limits.speaker_swing
    + (angles.to_screen else 0) * 1000 / limits.screen_swing
    + angles.turn * 1000 / limits.turn
    + angles.distance * 1000 / limits.distance
}
