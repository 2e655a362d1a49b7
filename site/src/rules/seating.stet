// Sets out the chairs of each block, and names them.
import ./bodies
import ./measures { Point }
import ./room { Angle, Block, Room, Slot }
import ./sight { Column }

pub const chair_radius = 21

// `block` is an index into the room's blocks.
pub data Seat { key name: Text, at: Point, angle: Angle, block: Size, slot: Slot }

// `left_out` counts the chairs that would be in a wall, a fixture or another chair.
pub data Seating { seats: List<Seat>, left_out: Int }

// Rows are lettered from the front. Numbers run on from one block to the next, so no two seats
// share a name, and taking a chair away renames no other.
pub fn set_out(room: Room) -> Seating {
  var seats = List<Seat>(), left_out = 0, first_number = 1
  var taken = bodies.fixtures(room)
  for index, block in room.blocks {
    first_of_block = seats.size
    for slot in slots_of(block) {
      (x, y) = position_of(block, slot)
      if room.has_space_at(x, y, chair_radius)
          and not taken.any(column => bodies.overlaps(column, Point { x, y }, chair_radius)) {
        name = "{row_letter(slot.row)}{first_number + slot.column}"
        seats.push(Seat { name, at: Point { x, y }, angle: block.angle, block: index, slot })
      } else {
        left_out += 1
      }
    }

    // A block's own chairs are a pitch apart, so they only get in the way of later blocks.
    for seat in seats[first_of_block..] { taken.push(footprint(seat)) }
    first_number += block.per_row
  }

  Seating { seats, left_out }
}

pub fn footprint(seat: Seat) -> Column { Column { at: seat.at, radius: chair_radius, top: 0 } }

fn row_letter(row: Int) -> Char { Char(u8(65 + row)) }

fn slots_of(block: Block) -> List<Slot> {
  var slots = List<Slot>()
  for row in 0..block.rows {
    for column in 0..block.per_row { slots.push(Slot { row, column }) }
  }

  slots.filter(slot => not block.removed.has(slot))
}

// This may be outside the room.
fn position_of(block: Block, slot: Slot) -> (Int, Int) {
  stagger = if block.is_staggered and slot.row % 2 == 1 { 0.5 } else { 0.0 }
  across = (F64(slot.column) - F64(block.per_row - 1) / 2.0 + stagger) * F64(block.seat_pitch)
  back = F64(slot.row * block.row_pitch)
  turn = F64(block.angle).to_radians()
  x = F64(block.at.x) + across * turn.cos() - back * turn.sin()
  y = F64(block.at.y) + across * turn.sin() + back * turn.cos()
  (x.round().to_int_clamped(), y.round().to_int_clamped())
}
