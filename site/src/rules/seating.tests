import ./room { Pillar }
import ./samples { at, bare_room, room_with_chairs }

fn listing(room: Room) -> Text {
  set_out(room).seats.map(seat => "{seat.name} {seat.at.x},{seat.at.y}").join("; ")
}

fn with_blocks(blocks: List<Block>) -> Room { Room { ..bare_room(), blocks } }

const square = Block { at: at(300, 400), rows: 2, per_row: 2 }

test "a block is centred on its first row, and numbers run on into the next block" {
  room = with_blocks([square, Block { at: at(700, 400), rows: 1, per_row: 1 }])
  expect listing(room) == "A1 270,400; A2 330,400; B1 270,495; B2 330,495; A3 700,400"
}

test "every second row of a staggered block moves over by half a seat" {
  room = with_blocks([Block { ..square, is_staggered: true }])
  expect listing(room) == "A1 270,400; A2 330,400; B1 300,495; B2 360,495"
}

test "a block that faces the right wall has its later rows to the left" {
  room = with_blocks([Block { ..square, angle: 90 }])
  expect listing(room) == "A1 300,370; A2 300,430; B1 205,370; B2 205,430"
}

test "taking a chair away renames no other" {
  room = with_blocks([Block { ..square, removed: [Slot { row: 0, column: 0 }] }])
  expect listing(room) == "A2 330,400; B1 270,495; B2 330,495"
  expect set_out(room).left_out == 0
}

test "chairs in a wall, a pillar, the lectern or another chair are left out and counted" {
  var room =
    room_with_chairs([(20, 500), (300, 500), (600, 190), (800, 500), (830, 500), (21, 700)])
  room.pillars = [Pillar { at: at(340, 500) }]
  expect listing(room) == "A4 800,500; A6 21,700"
  expect set_out(room).left_out == 4
}

test "no two seats share a name or a place" (blocks: [Block; 3]) {
  small = blocks.map(block => Block {
    ..block,
    at: at(block.at.x % 1000, block.at.y % 1000),
    rows: min(block.rows, 4),
    per_row: min(block.per_row, 12),
  })

  seats = set_out(with_blocks(small)).seats
  expect Set.of(seats.map(seat => seat.name)).size == seats.size
  for index, seat in seats {
    expect seats[..index].all(other => other.at.squared_distance(seat.at) >= 42 * 42)
  }
}

// Rounding to the centimetre moves a chair by up to 0.71 cm.
test "a tape measure finds each chair where its block says" (block: Block) {
  small = Block {
    ..block,
    at: at(2500, 2500),
    rows: min(block.rows, 4),
    per_row: min(block.per_row, 9),
    removed: [],
  }

  seats = set_out(Room { ..with_blocks([small]), width: 5000, depth: 5000 }).seats
  expect seats.size == small.rows * small.per_row
  for seat in seats {
    (east, south) = (F64(seat.at.x - 2500), F64(seat.at.y - 2500))
    (length, heading) = (east.hypot(south), east.atan2(-south) - F64(small.angle).to_radians())
    half_pitches = 2 * seat.chair.slot.column
      + 1
      - small.per_row
      + if small.is_staggered { seat.chair.slot.row % 2 } else { 0 }
    expect (length * heading.sin()).is_near(F64(half_pitches * small.seat_pitch) / 2.0, 0.71)
    expect (length * heading.cos()).is_near(-F64(seat.chair.slot.row * small.row_pitch), 0.71)
  }
}
