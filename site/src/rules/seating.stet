// Sets out the chairs of each block, and names them.
import ./bodies
import ./measures { Point }
import ./promises { are_in_order, comes_before, has_chair, is_accounted_for, is_chair_of }
import ./room { Angle, Block, Room, Slot }
import ./sight { Column }

pub const chair_radius = 21

// `block` is an index into the room's blocks.
pub data Seat {
  key name: Text,
  at: Point,
  angle: Angle,
  block: Size,
  slot: Slot,
  is_taken: Bool,
  is_kept: Bool,
}

// A place in a block, whose chair may be left off the plan.
pub data Place { key name: Text, block: Size, slot: Slot }

// `left_out` counts the chairs that would be in a wall, a fixture or another chair.
pub data Seating { seats: List<Seat>, left_out: Int }

// Rows are lettered from the front. Numbers run on from one block to the next, so no two seats
// share a name, and taking a chair away renames no other.
pub fn set_out(room: Room) -> Seating {
  claim never panics
  claim promises.are_chairs_of(room, result.seats)
  claim result.seats.size + result.left_out == room.blocks.sum(block => slots_of(block).size)
  claim result.seats.count(seat => seat.is_kept) <= kept_count(room)

  var seats = List<Seat>(), left_out = 0, first_number = 1
  var occupied = bodies.fixtures(room)
  for index, block in room.blocks {
    invariant every seat in seats { seat.block < index and is_chair_of(room, seat) }
    invariant are_in_order(seats)
    invariant seats.size + left_out == room.blocks[..index].sum(done => slots_of(done).size)
    invariant first_number == 1 + room.blocks[..index].sum(done => done.per_row)
    invariant 0 <= left_out <= 26 * 40 * index
    invariant seats.count(seat => seat.is_kept)
      <= room.blocks[..index].sum(done => kept_slots(done).size)
    invariant occupied == bodies.fixtures(room) + seats.map(footprint)
    invariant every done in 0..index {
      every slot: Slot { is_accounted_for(room, seats, done, slot) }
    }

    spec earlier = seats
    spec counted = seats.size + left_out
    first_of_block = seats.size
    slots = slots_of(block)
    for position, slot in slots {
      invariant seats.size + left_out == counted + position
      invariant 0 <= left_out <= 26 * 40 * index + position
      invariant seats.count(seat => seat.is_kept)
        <= earlier.count(seat => seat.is_kept)
          + slots[..position].count(done => block.kept.has(done))
      invariant seats.size >= first_of_block and seats[..first_of_block] == earlier
      invariant every seat in seats[first_of_block..] {
        seat.block == index
          and is_chair_of(room, seat)
          and every next in slots[position..] { comes_before(seat.slot, next) }
      }

      invariant are_in_order(seats)
      invariant every done in slots[..position] { is_accounted_for(room, seats, index, done) }

      (x, y) = position_of(block, slot)
      if room.has_space_at(x, y, chair_radius)
          and not occupied.any(column => bodies.overlaps(column, Point { x, y }, chair_radius)) {
        name = name_of(slot, first_number)
        (at, is_taken, is_kept) = (Point { x, y }, block.taken.has(slot), block.kept.has(slot))
        seats.push(Seat { name, at, angle: block.angle, block: index, slot, is_taken, is_kept })
      } else {
        prove every other in earlier { other.block < index and seats.has(other) }
        prove not promises.is_free_floor(room, x, y, 21)
          or any other in earlier { not promises.are_apart(other.at, x, y, 42) }
        prove is_accounted_for(room, seats, index, slot)
        left_out += 1
      }
    }

    // A block's own chairs are a pitch apart, so they only get in the way of later blocks.
    occupied.extend(seats[first_of_block..].map(footprint))
    prove seats == earlier + seats[first_of_block..]
    first_number += block.per_row
  }

  Seating { seats, left_out }
}

pub proof fn names_differ(room: Room, seats: [Seat]) {
  require promises.are_chairs_of(room, seats)
  claim promises.have_own_names(seats)
}

// So any chairs that are side by side make a range of indexes, which is all that a run can be.
pub proof fn neighbours_are_listed_together(room: Room, seats: [Seat], left: Size, right: Size) {
  require promises.are_chairs_of(room, seats) and left < seats.size and right < seats.size
  require seats[left].block == seats[right].block and seats[left].slot.row == seats[right].slot.row
  require seats[left].slot.column + 1 == seats[right].slot.column
  claim right == left + 1
}

// This includes the kept chairs that are left off the plan for lack of room.
pub fn kept_count(room: Room) -> Int { room.blocks.sum(block => kept_slots(block).size) }

pub fn kept_places(room: Room) -> List<Place> {
  claim result.size == kept_count(room)
  claim every place in result {
    room.blocks.get(place.block) is some(block)
      and has_chair(block, place.slot)
      and block.kept.has(place.slot)
  }

  claim every index, block in room.blocks {
    every slot in block.kept {
      if has_chair(block, slot) {
        any place in result { place.block == index and place.slot == slot }
      }
    }
  }

  var places = List<Place>(), first_number = 1
  for index, block in room.blocks {
    for slot in kept_slots(block) {
      places.push(Place { name: name_of(slot, first_number), block: index, slot })
    }

    first_number += block.per_row
  }

  places
}

fn kept_slots(block: Block) -> List<Slot> { slots_of(block).filter(slot => block.kept.has(slot)) }

pub fn footprint(seat: Seat) -> Column { Column { at: seat.at, radius: chair_radius, top: 0 } }

fn name_of(slot: Slot, first_number: Int) -> Text {
  "{row_letter(slot.row)}{first_number + slot.column}"
}

pub fn row_letter(row: Int) -> Char { Char(u8(65 + row)) }

fn slots_of(block: Block) -> List<Slot> {
  claim every slot: Slot { result.has(slot) == has_chair(block, slot) }
  claim is_row_by_row(result) and result.size <= 26 * 40

  var slots = List<Slot>()
  for row in 0..block.rows {
    invariant is_row_by_row(slots) and slots.size <= 40 * row

    for column in 0..block.per_row {
      invariant every slot: Slot {
        slots.has(slot) == (has_chair(block, slot) and comes_before(slot, Slot { row, column }))
      }

      slot = Slot { row, column }
      if not block.removed.has(slot) { slots.push(slot) }
    }
  }

  slots
}

spec fn is_row_by_row(slots: [Slot]) -> Bool {
  every later in 0..slots.size {
    every earlier in 0..later { comes_before(slots[earlier], slots[later]) }
  }
}

// This may be outside the room.
pub fn position_of(block: Block, slot: Slot) -> (Int, Int) {
  require 0 <= slot.row < block.rows
  claim never panics

  stagger = if block.is_staggered and slot.row % 2 == 1 { 0.5 } else { 0.0 }
  across = (F64(slot.column) - F64(block.per_row - 1) / 2.0 + stagger) * F64(block.seat_pitch)
  back = F64(slot.row * block.row_pitch)
  turn = F64(block.angle).to_radians()
  x = F64(block.at.x) + across * turn.cos() - back * turn.sin()
  y = F64(block.at.y) + across * turn.sin() + back * turn.cos()
  (x.round().to_int_clamped(), y.round().to_int_clamped())
}
