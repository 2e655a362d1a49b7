// Who sits where, in rooms that were worked out by hand.
import ./plan { Plan }
import ./room { Room, Slot }
import ./samples { the_hall, the_seminar, with_kept, with_parties }
import ./wording

// Lists each party's seats, with its companions' after a "+", and last the singles'.
fn who_sits_where(room: Room, sizes: [(Int, Int)], singles: Int) -> Text {
  plan = Plan(with_parties(room, sizes, singles))
  parties = List.filled_by(sizes.size, party => {
    companions = plan.names_for(party, :companion).map(name => "+{name}")
    (plan.names_for(party, :reserved) + companions).join(" ")
  })

  "{parties.join(", ")} | {plan.names_for(none, :reserved).join(" ")} | {wording.outcome(plan)}"
}

test "companions get rejected seats, so that the recommended ones go further" {
  expect who_sits_where(the_hall(), [(2, 2)], 2) == "A3 A4 +A1 +A2 | A5 A6 | 4 seats reserved"
}

test "a party moves to make room for those after it" {
  expect who_sits_where(the_hall(), [(2, 0)], 0) == "A4 A5 |  | 2 seats reserved"
  expect who_sits_where(the_hall(), [(2, 0), (4, 0), (4, 0)], 0)
    == "C7 C8, A3 A4 A5 A6, A7 A8 A9 A10 |  | 10 seats reserved"
}

test "a party that doesn't fit is passed over for one that does" {
  expect who_sits_where(the_seminar(), [(3, 0), (4, 0), (2, 0)], 0)
    == "A4 A5 A6, , A2 A3 |  | 4 short: 5 of 9 seats reserved"
  expect who_sits_where(the_seminar(), [(4, 0), (3, 0), (2, 0)], 0)
    == "A3 A4 A5 A6, , A1 A2 |  | 3 short: 6 of 9 seats reserved"
}

test "a party moves to make room for a single, but isn't unseated for one" {
  expect who_sits_where(the_seminar(), [(1, 2)], 5)
    == "A6 +A5 +A7 | A1 A2 A3 A4 B4 | 6 seats reserved"
  expect who_sits_where(the_seminar(), [(1, 2)], 6)
    == "B4 +B2 +B3 | A1 A2 A3 A4 A5 A6 | 7 seats reserved"
  expect who_sits_where(the_seminar(), [(1, 2)], 7)
    == "B4 +B2 +B3 | A1 A2 A3 A4 A5 A6 | 1 short: 7 of 8 seats reserved"
}

test "a taken chair breaks a run, even for a companion" {
  var room = the_seminar()
  room.blocks[0].taken = [Slot { row: 0, column: 3 }, Slot { row: 0, column: 4 }]
  expect who_sits_where(room, [(3, 0)], 0) == "A1 A2 A3 |  | 3 seats reserved"
  expect who_sits_where(room, [(3, 1)], 0) == " |  | 3 short: 0 of 3 seats reserved"
}

test "so does a missing chair" {
  var room = the_seminar()
  room.blocks[0].removed = [Slot { row: 0, column: 3 }, Slot { row: 0, column: 4 }]
  expect who_sits_where(room, [], 3) == " | A6 B4 B5 | 3 seats reserved"
  expect who_sits_where(room, [(4, 0)], 0) == " |  | 4 short: 0 of 4 seats reserved"
}

test "no run crosses an aisle" {
  expect who_sits_where(the_hall(), [(5, 0)], 2) == " | A4 A5 | 5 short: 2 of 7 seats reserved"
}

test "a room with no chairs seats no party" {
  expect who_sits_where(Room { ..the_hall(), blocks: [] }, [(8, 4), (1, 0)], 1)
    == ",  |  | 10 short: 0 of 10 seats reserved"
}

test "a kept seat is a single's, though better seats are free" {
  expect who_sits_where(with_kept(the_hall(), ["A9"]), [], 2) == " | A5 A9 | 2 seats reserved"
  expect who_sits_where(with_kept(the_hall(), ["B7"]), [], 2) == " | A5 B7 | 2 seats reserved"
}

test "a kept seat breaks a run, so a party moves or goes unseated" {
  expect who_sits_where(with_kept(the_hall(), ["A5"]), [(4, 0)], 1)
    == "A7 A8 A9 A10 | A5 | 5 seats reserved"
  expect who_sits_where(with_kept(the_seminar(), ["A4"]), [(4, 0)], 1)
    == " | A4 | 4 short: 1 of 5 seats reserved"
}

test "a kept seat that's rejected goes to nobody, and another single seat takes its place" {
  expect who_sits_where(with_kept(the_seminar(), ["A7"]), [], 1) == " | A6 | 1 seat reserved"
  expect who_sits_where(with_kept(the_seminar(), ["A7"]), [(6, 1)], 1)
    == " | A6 | 6 short: 1 of 7 seats reserved"
}
