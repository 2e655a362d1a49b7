import ./room { Block }
import ./samples { at, bare_room, room_with_chairs }

// A2 is behind A3. Of the others, A3 is straight ahead and nearest, and A4 has the farthest to
// turn.
fn asking_for(requested: Int) -> Plan {
  Plan(Room { ..room_with_chairs([(650, 500), (500, 500), (500, 400), (100, 500)]), requested })
}

test "the easiest seats are reserved first" {
  expect asking_for(0).reserved_names() == []
  expect asking_for(1).reserved_names() == ["A3"]
  expect asking_for(2).reserved_names() == ["A1", "A3"]
  expect asking_for(3).reserved_names() == ["A1", "A3", "A4"]
  expect asking_for(3).shortfall == 0
}

test "a rejected seat is never used to make up the numbers" {
  expect asking_for(5).reserved_names() == ["A1", "A3", "A4"]
  expect asking_for(5).shortfall == 2
}

test "a room with no chairs is short of all that were requested" {
  expect Plan(Room { ..room_with_chairs([]), requested: 3 }).shortfall == 3
}

test "reserved seats are listed row by row, across the blocks" {
  pair = Block { at: at(700, 500), rows: 2, per_row: 1 }
  blocks = [pair, Block { ..pair, at: at(900, 500) }]
  room = Room { ..bare_room(), lectern: at(400, 150), has_riser: true, riser_height: 20, blocks }
  expect Plan(room).reserved_names() == ["A1", "A2", "B1", "B2"]
}
