// Finds what stands between a seat and the three things that its attendee has to see. Every other
// seat is taken to be occupied.
import ./bodies { Person, head_radius, signing_radius }
import ./measures { Height, Point, Radius }
import ./promises { hides_screen, hides_signing, hides_speaker, is_in_way }
import ./room { Room }
import ./seating { Seat }
import ./sight { Column, Sight }
import ./sight_proof

// A seat and a pillar are given by their indexes.
pub type Blocker = sitter(Size) | pillar(Size) | lectern | speaker | interpreter

// Someone who shifts in their chair moves their head about this far.
pub const lean = 15

// A neighbour may well be this much taller than the audience is taken to be.
pub const extra_height = 10

const face_length = 24

pub fn signing_sight(room: Room, eye: Point) -> Sight {
  sight_of(room, eye, room.interpreter, signing_radius, bodies.interpreter_waist(room))
}

pub fn of_signing(room: Room, seats: [Seat], index: Size) -> List<Blocker> {
  require index < seats.size
  claim result.is_empty() == promises.has_clear_view(room, seats, index)
  claim every blocker: Blocker {
    result.has(blocker) == hides_signing(blocker, room, seats, index)
  }

  sight = signing_sight(room, seats[index].at)
  proof sight_proof.formula_is_exact(sight)
  var found = sitters(room, seats, index, sight) + furniture(room, sight)
  if is_hidden_by(sight, bodies.speaker(room)) { found.push(:speaker) }
  found
}

pub fn could_lean_into_view(room: Room, seats: [Seat], index: Size) -> Bool {
  require index < seats.size
  claim result == promises.depends_on_sitting_still(room, seats, index)

  sight = signing_sight(room, seats[index].at)
  proof sight_proof.formula_is_exact(sight)
  seats.size.any_below(other => {
    swaying = Column {
      at: seats[other].at,
      radius: head_radius + lean,
      top: room.people.head_height,
    }

    other != index and sight.is_blocked_by(swaying)
  })
}

pub fn could_be_tall_enough_to_block(room: Room, seats: [Seat], index: Size) -> Bool {
  require index < seats.size
  claim result == promises.depends_on_heights(room, seats, index)

  sight = signing_sight(room, seats[index].at)
  proof sight_proof.formula_is_exact(sight)
  seats.size.any_below(other => {
    taller = Person { at: seats[other].at, top: room.people.head_height + extra_height }
    other != index and is_hidden_by(sight, taller)
  })
}

// It's the speaker's face that has to show, wherever the interpreter's hands go.
pub fn of_speaker(room: Room, seats: [Seat], index: Size) -> List<Blocker> {
  require index < seats.size
  claim every blocker: Blocker {
    result.has(blocker) == hides_speaker(blocker, room, seats, index)
  }

  speaker = bodies.speaker(room)
  sight = sight_of(room, seats[index].at, speaker.at, head_radius, speaker.top - face_length)
  proof sight_proof.formula_is_exact(sight)
  var found = sitters(room, seats, index, sight) + furniture(room, sight)
  if sight.is_blocked_by(bodies.interpreter_reach(room)) { found.push(:interpreter) }
  found
}

// Heads hide the foot of most screens, so they only count if they cover its very middle. Anything
// else counts if it reaches a quarter of the way up the screen, anywhere along it.
pub fn of_screen(room: Room, seats: [Seat], index: Size) -> List<Blocker> {
  require index < seats.size
  claim every blocker: Blocker {
    result.has(blocker) == hides_screen(blocker, room, seats, index)
  }

  screen = room.screen else return []
  (eye, width) = (seats[index].at, screen.span.width)
  middle = sight_of(room, eye, room.middle_of(screen.span), 0, screen.middle_height())
  proof sight_proof.formula_is_exact(middle)
  var found = sitters(room, seats, index, middle)

  // The screen is taken in pieces that are 20 cm wide.
  for piece in 0..width.ceil_div(20) {
    invariant every blocker: Blocker {
      found.has(blocker)
        == if blocker is :sitter(_) {
          is_in_way(blocker, middle, room, seats, index)
        } else {
          any strip in 0..piece {
            is_in_way(blocker, promises.view_of_strip(room, eye, screen, strip), room, seats, index)
          }
        }
    }

    place = room.screen_point(screen, min(piece * 20 + 10, width - 10))
    sight = sight_of(room, eye, place, 10, screen.bottom + screen.height / 4)
    prove sight == promises.view_of_strip(room, eye, screen, piece)
    proof sight_proof.formula_is_exact(sight)
    var standing = furniture(room, sight)
    if is_hidden_by(sight, bodies.speaker(room)) { standing.push(:speaker) }
    if is_hidden_by(sight, bodies.interpreter(room)) { standing.push(:interpreter) }

    spec before = found
    for position, blocker in standing {
      invariant every it: Blocker {
        found.has(it) == (before.has(it) or standing[..position].has(it))
      }

      if not found.has(blocker) { found.push(blocker) }
    }
  }

  found
}

fn sight_of(room: Room, eye: Point, target: Point, radius: Radius, bottom: Height) -> Sight {
  Sight { eye, eye_height: room.people.eye_height, target, radius, bottom }
}

pub fn is_hidden_by(sight: Sight, person: Person) -> Bool {
  claim result == (sight.is_blocked_by(person.head()) or sight.is_blocked_by(person.body()))

  if sight.passes_wide_of(person.at, bodies.shoulder_radius) { return false }
  sight.is_blocked_by(person.head()) or sight.is_blocked_by(person.body())
}

fn sitters(room: Room, seats: [Seat], own: Size, sight: Sight) -> List<Blocker> {
  claim result.is_empty() == every other in 0..seats.size {
    other == own or not is_hidden_by(sight, bodies.seated(room, seats[other].at))
  }

  claim every blocker: Blocker {
    result.has(blocker)
      == (blocker is :sitter(other)
        and other < seats.size
        and other != own
        and is_hidden_by(sight, bodies.seated(room, seats[other].at)))
  }

  var found = List<Blocker>()
  for other, seat in seats {
    if other != own and is_hidden_by(sight, bodies.seated(room, seat.at)) {
      found.push(:sitter(other))
    }
  }

  found
}

fn furniture(room: Room, sight: Sight) -> List<Blocker> {
  claim result.is_empty()
    == (not sight.is_blocked_by(bodies.lectern(room))
      and every pillar in room.pillars { not sight.is_blocked_by(bodies.pillar_column(pillar)) })
  claim every blocker: Blocker {
    result.has(blocker) == match blocker {
      :pillar(index) => room.pillars.get(index) is some(pillar)
        and sight.is_blocked_by(bodies.pillar_column(pillar))
      :lectern => sight.is_blocked_by(bodies.lectern(room))
      else => false
    }
  }

  var found = List<Blocker>()
  for index, pillar in room.pillars {
    if sight.is_blocked_by(bodies.pillar_column(pillar)) { found.push(:pillar(index)) }
  }

  if sight.is_blocked_by(bodies.lectern(room)) { found.push(:lectern) }
  found
}
