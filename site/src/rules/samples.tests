// Rooms for the tests to start from.
import ./editing
import ./examples { Example }
import ./measures { Point }
import ./room { Block, Party, Room }
import ./seating

pub fn at(x: Int, y: Int) -> Point { Point { x, y } }

// A room 10 m square with no chairs. The interpreter is in the middle of the front, and the speaker
// is a metre to their right, as the audience sees it.
pub fn bare_room() -> Room {
  Room { width: 1000, depth: 1000, lectern: at(600, 150), interpreter: at(500, 100) }
}

// Each place gets one chair that faces the front. They're named A1, A2 and so on.
pub fn room_with_chairs(places: [(Int, Int)]) -> Room {
  Room {
    ..bare_room(),
    blocks: places.map(((x, y)) => Block { at: at(x, y), rows: 1, per_row: 1 }),
  }
}

// The same, with the lectern and the interpreter somewhere else, and one seat requested.
pub fn meeting(lectern: Point, interpreter: Point, chairs: [(Int, Int)]) -> Room {
  Room { ..room_with_chairs(chairs), lectern, interpreter, requested: 1 }
}

// "The hall" is always this room, which is the town hall example at its best spot. Its recommended
// seats are A3 to A10, B4, B7, C7 and C8, of which B4, B7 and C8 are flagged. An aisle parts A6
// from A7.
pub fn the_hall(singles: Int = 8) -> Room {
  Room { ..Example.town_hall.room(), interpreter: at(450, 50), requested: singles }
}

// Its recommended seats are A1 to A6 and B4, which is flagged.
pub fn the_seminar(singles: Int = 3) -> Room {
  Room { ..Example.seminar.room(), interpreter: at(475, 75), requested: singles }
}

// Each pair is a party's Deaf members and its companions.
pub fn with_parties(room: Room, sizes: [(Int, Int)], singles: Int) -> Room {
  parties = sizes.map(((deaf, companions)) => Party { deaf, companions })
  Room { ..room, parties, requested: singles }
}

// Keeps the seats with those names, as the page does.
pub fn with_kept(room: Room, names: [Str]) -> Room {
  var changed = copy room
  for seat in seating.set_out(room).seats {
    if names.has(seat.name) { editing.set_kept(edit changed, seat.chair, true) }
  }

  editing.tidy(edit changed)
  changed
}

// A thousand chairs in the largest room, with as many parties as there can be.
pub fn the_arena() -> Room {
  room = Room {
    width: 5000,
    depth: 5000,
    lectern: at(2300, 200),
    interpreter: at(2420, 170),
    has_riser: true,
    riser_height: 80,
    blocks: [Block { at: at(2500, 600), rows: 25, per_row: 40, is_staggered: true }],
  }

  with_parties(room, List.filled(8, (2, 1)), 5)
}
