// Looks for places where the interpreter could stand.
import ./blockers
import ./bodies
import ./glance
import ./measures { Point }
import ./room { Room }
import ./seating { Seat }
import ./verdict { judge }

pub const grid_step = 25

// The interpreter has to hear the speaker, so the search stays this close to the lectern.
pub const search_radius = 500

const least_apart = 100
const most_suggestions = 3

// `seats` is how many would be recommended with the interpreter there.
pub data Spot { key at: Point, seats: Int }

// Returns the places on a grid round the lectern where there's room to stand.
pub fn candidates(room: Room, seats: [Seat]) -> List<Point> {
  var found = List<Point>(), trial = copy room
  for y in 0..=room.depth by grid_step {
    for x in 0..=room.width by grid_step {
      trial.interpreter = Point { x, y }
      is_near = trial.interpreter.squared_distance(room.lectern) <= search_radius * search_radius
      if is_near and verdict.has_standing_room(trial, seats) { found.push(trial.interpreter) }
    }
  }

  found
}

pub fn try_spot(room: Room, seats: [Seat], at: Point) -> Spot {
  claim result.at == at

  trial = Room { ..room, interpreter: at }
  var count = 0
  for index in 0..seats.size {
    if is_recommended(trial, seats, index) { count += 1 }
  }

  Spot { at, seats: count }
}

// Most seats fail on an angle or on a head, which is much quicker to find than all their reasons.
fn is_recommended(room: Room, seats: [Seat], index: Size) -> Bool {
  require index < seats.size
  claim if judge(room, seats, index) returns full { result == full.is_recommended() }

  sight = blockers.signing_sight(room, seats[index].at)

  // Seats are set out from the front, so the likeliest heads come just before this one.
  for other in reverse 0..index {
    if sight.is_blocked_by(bodies.seated(room, seats[other].at).head()) { return false }
  }

  verdict.strains(glance.glance_from(room, seats[index]), room.limits).is_empty()
    and judge(room, seats, index).is_recommended()
}

// Returns the spots that give the most seats, best first. They're far enough apart to be real
// alternatives, and a tie goes to the one that's nearer the lectern.
pub fn suggest(spots: [Spot], lectern: Point) -> List<Spot> {
  var best = List<Spot>()
  for spot in spots.sorted_by(spot => (-spot.seats, spot.at.squared_distance(lectern))) {
    if spot.seats == 0 or best.size == most_suggestions { break }
    if best.all(other => other.at.squared_distance(spot.at) >= least_apart * least_apart) {
      best.push(spot)
    }
  }

  best
}
