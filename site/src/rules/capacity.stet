// Counts how many could be seated, for the search, which has thousands of spots to try.
import ./free_runs { choices_for }
import ./packing { cost_of, total_cost }
import ./party_promises { deaf_in, singles_beside }
import ./priority
import ./room { Parties, Room, most_deaf }
import ./seating { Seat }

// What a room has to give, whatever the number of single seats. `in_parties` counts the Deaf
// members who are seated, and `spare` the most available seats that they can leave.
pub data Capacity { available_count: Int, in_parties: Int, spare: Int }

// This is much quicker than seating everyone, and needn't know how good each available seat is.
pub fn Capacity.new(parties: Parties, seats: [Seat], is_available: [Bool]) -> Capacity {
  require is_available.size == seats.size
  spec cheapest = priority.admit(choices_for(parties, seats, is_available))
  claim never panics
  claim result.available_count == is_available.count(it => it)
  claim result.in_parties == deaf_in(cheapest, parties)
  claim result.spare == result.available_count - cost_of(cheapest)

  layout = priority.admit(choices_for(parties, seats, is_available))
  available_count = is_available.count(it => it)
  var in_parties = 0
  for index, party in parties {
    invariant in_parties == deaf_in(layout, parties[..index])
      and 0 <= in_parties <= most_deaf * index

    if layout[index] is not none { in_parties += party.deaf }
  }

  Capacity { available_count, in_parties, spare: available_count - total_cost(layout) }
}

pub fn Capacity.shortfall(self, room: Room) -> Int {
  room.deaf_count() - @in_parties - min(room.requested, @spare)
}

// Returns how many Deaf attendees get a seat, which depends only on the first two steps in
// reservation.stet.
pub spec fn headcount(room: Room, seats: [Seat], is_available: [Bool]) -> Int {
  cheapest = priority.admit(choices_for(room.parties, seats, is_available))
  deaf_in(cheapest, room.parties) + singles_beside(cheapest, room, is_available)
}

// A capacity gives that count, whatever the parties were called when it was worked out.
pub proof fn capacity_is_exact(
  found: Capacity,
  parties: Parties,
  room: Room,
  seats: [Seat],
  is_available: [Bool],
) {
  require is_available.size == seats.size and parties.size == room.parties.size
  require every index, party in parties {
    party.deaf == room.parties[index].deaf and party.companions == room.parties[index].companions
  }

  require Capacity(parties, seats, is_available) == found
  claim headcount(room, seats, is_available) == found.in_parties + min(room.requested, found.spare)
}
