// Looks for places where the interpreter could stand. The search lists the candidates, tries each
// one, and suggests the best.
part spots_proof

import ./blockers
import ./bodies
import ./capacity { Capacity, capacity_is_exact, headcount }
import ./glance
import ./measures { Point }
import ./party_promises
import ./plan { Plan }
import ./promises
import ./room { ChairId, Party, Room }
import ./seating { Seat }
import ./sight_proof
import ./verdict { judge }

pub const grid_step = 25

// The interpreter has to hear the speaker, so the search stays this close to the lectern.
pub const search_radius = 500

const least_apart = 100
const most_suggestions = 3

// `lapsed` has the kept seats that wouldn't be reserved with the interpreter there.
pub data Spot { key at: Point, capacity: Capacity, lapsed: List<ChairId> }

// Returns how many seats would be available with the interpreter there.
pub fn Spot.available_count(self) -> Int { @capacity.available_count }

pub fn Spot.shortfall(self, room: Room) -> Int { @capacity.shortfall(room) }

// Blanks what the search doesn't depend on, so its answer stays while the interpreter is dragged.
pub fn question_for(room: Room) -> Room {
  parties = room.parties.map(party => Party { ..party, name: "" })
  Room { ..room, name: "", requested: 0, parties, interpreter: Point { x: 0, y: 0 } }
}

// Returns the places on a grid round the lectern where there's room to stand.
pub fn candidates(room: Room, seats: [Seat]) -> List<Point> {
  claim every at in result {
    promises.has_room_to_sign(Room { ..room, interpreter: at }, seats)
  }

  var found = List<Point>(), trial = copy room
  for y in 0..=room.depth by grid_step {
    for x in 0..=room.width by grid_step {
      trial.interpreter = Point { x, y }
      is_near = trial.interpreter.squared_distance(room.lectern) <= search_radius * search_radius
      if is_near and verdict.has_standing_room(trial, seats) { found.push(trial.interpreter) }
    }
  }

  found
}

// `seats` and `kept` are the room's, which are the same for every spot.
pub fn try_spot(room: Room, seats: [Seat], kept: [ChairId], at: Point) -> Spot {
  claim result.at == at

  is_available = availability(Room { ..room, interpreter: at }, seats)
  capacity = Capacity(room.parties, seats, is_available)
  Spot { at, capacity, lapsed: lapsed_among(kept, seats, is_available) }
}

// Returns the spots that leave the least shortfall, then leave the fewest kept seats unreserved,
// and then give the most seats, best first. They're far enough apart to be real alternatives, and a
// tie goes to the one that's nearer the lectern.
pub fn suggest(spots: [Spot], room: Room) -> List<Spot> {
  claim every spot in result { spots.has(spot) and spot.available_count() > 0 }

  // No spot that was tried beats the first suggestion, and there's one if any spot gives a seat.
  claim every spot in spots {
    spot.available_count() <= 0
      or (result.first() is some(first)
        and first.shortfall(room) <= spot.shortfall(room)
        and (first.shortfall(room) < spot.shortfall(room)
          or first.lapsed.size < spot.lapsed.size
          or (first.lapsed.size == spot.lapsed.size
            and first.available_count() >= spot.available_count())))
  }

  var best = List<Spot>()
  ranked = spots.filter(spot => spot.available_count() > 0).sorted_by(spot => {
    (
      spot.shortfall(room),
      spot.lapsed.size,
      -spot.available_count(),
      spot.at.squared_distance(room.lectern),
    )
  })

  for position, spot in ranked {
    invariant if position == 0 { best.is_empty() } else { best.first() == ranked[0] }

    if best.size == most_suggestions { break }
    if best.all(other => other.at.squared_distance(spot.at) >= least_apart * least_apart) {
      best.push(spot)
    }
  }

  best
}

// A kept seat is reserved whenever it's available, so there's no need to seat anyone.
fn lapsed_among(kept: [ChairId], seats: [Seat], is_available: [Bool]) -> List<ChairId> {
  require is_available.size == seats.size
  claim never panics
  claim result == kept.filter(chair => lapses(chair, seats, is_available))

  passing = List
    .filled_by(seats.size, index => Size(index))
    .filter(index => seats[index].is_kept and is_available[index])
  prove every index in 0..seats.size {
    passing.has(index) == (seats[index].is_kept and is_available[index])
  }

  prove every chair in kept {
    lapses(chair, seats, is_available) != passing.any(index => seats[index].chair == chair)
  }

  kept.filter(chair => not passing.any(index => seats[index].chair == chair))
}

fn availability(room: Room, seats: [Seat]) -> List<Bool> {
  claim result.size == seats.size
  claim every index, seat in seats {
    result[index] == (not seat.is_taken and verdict.passes(room, seats, index))
  }

  List.filled_by(
    seats.size,
    index => not seats[index].is_taken and is_recommended(room, seats, index),
  )
}

// Most seats fail on an angle or on a head, which is much quicker to find than all their reasons.
fn is_recommended(room: Room, seats: [Seat], index: Size) -> Bool {
  require index < seats.size
  claim if judge(room, seats, index) returns full { result == full.is_recommended() }
  claim result == verdict.passes(room, seats, index)

  sight = blockers.signing_sight(room, seats[index].at)
  proof sight_proof.formula_is_exact(sight)

  // Seats are set out from the front, so the likeliest heads come just before this one.
  for other in reverse 0..index {
    if sight.is_blocked_by(bodies.seated(room, seats[other].at).head()) { return false }
  }

  verdict.strains(glance.glance_from(room, seats[index]), room.limits).is_empty()
    and judge(room, seats, index).is_recommended()
}
