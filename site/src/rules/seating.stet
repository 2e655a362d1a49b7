// Sets out the chairs of each block, and names them.
import ./bodies
import ./measures { Point }
import ./promises { are_in_order, comes_before, has_chair, is_accounted_for, is_chair_of }
import ./room { Angle, Block, ChairId, Room, Slot, longest_row, most_rows }
import ./sight { Column }

pub const chair_radius = 21

const largest_block = most_rows * longest_row

// A chair that's on the plan. One that doesn't fit is still a chair, and may be kept.
pub data Seat {
  key name: Text,
  at: Point,
  angle: Angle,
  chair: ChairId,
  is_taken: Bool,
  is_kept: Bool,
}

// `left_out` counts the chairs that would be in a wall, a fixture or another chair.
pub data Seating { seats: List<Seat>, left_out: Int }

pub fn set_out(room: Room) -> Seating {
  claim never panics
  claim promises.are_chairs_of(room, result.seats)
  claim result.seats.size + result.left_out == room.blocks.sum(block => slots_of(block).size)
  claim result.seats.count(seat => seat.is_kept) <= kept_count(room)

  numbers = first_numbers(room)
  var seats = List<Seat>(), left_out = 0
  var occupied = bodies.fixtures(room)
  for index, block in room.blocks {
    invariant every seat in seats { seat.chair.block < index and is_chair_of(room, seat) }
    invariant are_in_order(seats)
    invariant seats.size + left_out == room.blocks[..index].sum(done => slots_of(done).size)
    invariant 0 <= left_out <= largest_block * index
    invariant seats.count(seat => seat.is_kept)
      <= room.blocks[..index].sum(done => kept_slots(done).size)
    invariant occupied == bodies.fixtures(room) + seats.map(footprint)
    invariant every done in 0..index {
      every slot: Slot { is_accounted_for(room, seats, ChairId { block: done, slot }) }
    }

    spec earlier = seats
    spec counted = seats.size + left_out
    first_of_block = seats.size
    slots = slots_of(block)
    for position, slot in slots {
      invariant seats.size + left_out == counted + position
      invariant 0 <= left_out <= largest_block * index + position
      invariant seats.count(seat => seat.is_kept)
        <= earlier.count(seat => seat.is_kept)
          + slots[..position].count(done => block.kept.has(done))
      invariant seats.size >= first_of_block and seats[..first_of_block] == earlier
      invariant every seat in seats[first_of_block..] {
        seat.chair.block == index
          and is_chair_of(room, seat)
          and every next in slots[position..] { comes_before(seat.chair.slot, next) }
      }

      invariant are_in_order(seats)
      invariant every done in slots[..position] {
        is_accounted_for(room, seats, ChairId { block: index, slot: done })
      }

      chair = ChairId { block: index, slot }
      (x, y) = position_of(block, slot)
      if room.has_space_at(x, y, chair_radius)
          and not occupied.any(column => bodies.overlaps(column, Point { x, y }, chair_radius)) {
        name = name_of(slot, numbers[index])
        (at, is_taken, is_kept) = (Point { x, y }, block.taken.has(slot), block.kept.has(slot))
        seats.push(Seat { name, at, angle: block.angle, chair, is_taken, is_kept })
      } else {
        prove every other in earlier { other.chair.block < index and seats.has(other) }
        prove not promises.is_free_floor(room, x, y, 21)
          or any other in earlier { not promises.are_apart(other.at, x, y, 42) }
        prove is_accounted_for(room, seats, chair)
        left_out += 1
      }
    }

    // A block's own chairs are a pitch apart, so they only get in the way of later blocks.
    occupied.extend(seats[first_of_block..].map(footprint))
    prove seats == earlier + seats[first_of_block..]
  }

  Seating { seats, left_out }
}

pub proof fn names_differ(room: Room, seats: [Seat]) {
  require promises.are_chairs_of(room, seats)
  claim promises.have_own_names(seats)
}

// So any chairs that are side by side make a range of indexes, which is all that a run can be.
pub proof fn neighbours_are_listed_together(room: Room, seats: [Seat], left: Size, right: Size) {
  require promises.are_chairs_of(room, seats) and left < seats.size and right < seats.size
  require seats[left].chair.block == seats[right].chair.block
  require seats[left].chair.slot.row == seats[right].chair.slot.row
  require seats[left].chair.slot.column + 1 == seats[right].chair.slot.column
  claim right == left + 1
}

// This includes the kept chairs that are left off the plan for lack of room.
pub fn kept_count(room: Room) -> Int { room.blocks.sum(block => kept_slots(block).size) }

pub fn kept_chairs(room: Room) -> List<ChairId> {
  claim result.size == kept_count(room)
  claim every chair in result {
    room.blocks.get(chair.block) is some(block)
      and has_chair(block, chair.slot)
      and block.kept.has(chair.slot)
  }

  claim every index, block in room.blocks {
    every slot in block.kept {
      if has_chair(block, slot) { result.has(ChairId { block: index, slot }) }
    }
  }

  var chairs = List<ChairId>()
  for index, block in room.blocks {
    for slot in kept_slots(block) { chairs.push(ChairId { block: index, slot }) }
  }

  chairs
}

fn kept_slots(block: Block) -> List<Slot> { slots_of(block).filter(slot => block.kept.has(slot)) }

pub fn footprint(seat: Seat) -> Column { Column { at: seat.at, radius: chair_radius, top: 0 } }

// Returns what the chairs are called, whether or not they're on the plan.
pub fn names_of(room: Room, chairs: [ChairId]) -> List<Text> {
  require every chair in chairs { chair.block < room.blocks.size }
  claim result.size == chairs.size

  numbers = first_numbers(room)
  chairs.map(chair => name_of(chair.slot, numbers[chair.block]))
}

// Returns the number of each block's first column. Numbers run on from one block to the next, so no
// two chairs share a name, and taking one away renames no other.
fn first_numbers(room: Room) -> List<Int> {
  claim never panics
  claim result.size == room.blocks.size
  claim every index, number in result {
    number == 1 + room.blocks[..index].sum(block => block.per_row)
  }

  var numbers = List<Int>(), next = 1
  for block in room.blocks {
    numbers.push(next)
    next += block.per_row
  }

  numbers
}

// Rows are lettered from the front.
fn name_of(slot: Slot, first_number: Int) -> Text {
  "{row_letter(slot.row)}{first_number + slot.column}"
}

pub fn row_letter(row: Int) -> Char { Char(u8(65 + row)) }

fn slots_of(block: Block) -> List<Slot> {
  claim every slot: Slot { result.has(slot) == has_chair(block, slot) }
  claim is_row_by_row(result) and result.size <= largest_block

  var slots = List<Slot>()
  for row in 0..block.rows {
    invariant is_row_by_row(slots) and slots.size <= longest_row * row

    for column in 0..block.per_row {
      invariant every slot: Slot {
        slots.has(slot) == (has_chair(block, slot) and comes_before(slot, Slot { row, column }))
      }

      slot = Slot { row, column }
      if not block.removed.has(slot) { slots.push(slot) }
    }
  }

  slots
}

spec fn is_row_by_row(slots: [Slot]) -> Bool {
  every later in 0..slots.size {
    every earlier in 0..later { comes_before(slots[earlier], slots[later]) }
  }
}

// This may be outside the room.
pub fn position_of(block: Block, slot: Slot) -> (Int, Int) {
  require 0 <= slot.row < block.rows
  claim never panics

  stagger = if block.is_staggered and slot.row % 2 == 1 { 0.5 } else { 0.0 }
  across = (F64(slot.column) - F64(block.per_row - 1) / 2.0 + stagger) * F64(block.seat_pitch)
  back = F64(slot.row * block.row_pitch)
  turn = F64(block.angle).to_radians()
  x = F64(block.at.x) + across * turn.cos() - back * turn.sin()
  y = F64(block.at.y) + across * turn.sin() + back * turn.cos()
  (x.round().to_int_clamped(), y.round().to_int_clamped())
}
