// The proof that no two of a room's chairs share a name.
import ./promises { are_chairs_of, have_own_names, is_chair_of, number_of }
import ./room { Block, Room }
import ./seating { Seat }

pub proof fn names_differ(room: Room, seats: [Seat]) {
  require are_chairs_of(room, seats)
  claim have_own_names(seats)

  prove every later in 0..seats.size {
    every earlier in 0..later { seats[earlier].name != seats[later].name }
  } by {
    name_gives_chair(room, seats[earlier], seats[later])
  }
}

proof fn name_gives_chair(room: Room, one: Seat, other: Seat) {
  require is_chair_of(room, one), is_chair_of(room, other), one.block <= other.block
  claim one.name != other.name or (one.block == other.block and one.slot == other.slot)

  if one.name != other.name { return }
  prove one.name.bytes[0] == other.name.bytes[0]
  prove signed_decimal(number_of(room, one)) == one.name.bytes[1..]
  prove signed_decimal(number_of(room, other)) == other.name.bytes[1..]
  decimal_back(number_of(room, one))
  decimal_back(number_of(room, other))
  prove number_of(room, one) == number_of(room, other)
  if one.block < other.block { numbers_run_on(room.blocks, one.block, other.block) }
}

proof fn numbers_run_on(blocks: [Block], earlier: Int, later: Int) {
  require 0 <= earlier < later <= blocks.size
  claim blocks[..earlier].sum(block => block.per_row) + blocks[earlier].per_row
    <= blocks[..later].sum(block => block.per_row)
}
