// Which way the interpreter and the speaker face, and the seats that this rules out.
import test_tabs { css, wait }
import ./page_helpers { click_seat, open_with, read_text }
import ./rules/room { Room, Wall }
import ./rules/samples { at, meeting, room_with_chairs }

with test_tabs

// A1 and A2 face each other, with the interpreter between them.
fn facing_chairs() -> Room {
  var room = Room { ..meeting(at(600, 500), at(480, 480), [(500, 900), (500, 100)]), requested: 2 }
  room.blocks[1].angle = 180
  room
}

test "a seat that sees the interpreter's back isn't reserved" {
  tab = open_with(facing_chairs())
  expect read_text(tab, "#outcome, #reserved li") == "1 short: 1 of 2 seats reserved|A1"
  click_seat(tab, "A2")
  expect read_text(tab, "#reasons li")
    == "The interpreter is seen 177° from straight in front, and the limit is 75°."
}

test "when they turn to the front wall, the speaker changes sides, and so does the reserved seat" {
  tab = open_with(facing_chairs())
  tab.type("Wall faced by speaker and interpreter", "Front")
  expect read_text(tab, "#outcome, #reserved li") == "1 short: 1 of 2 seats reserved|A2"
  expect read_text(tab, "#seat h2") == "Seat A2" and tab.texts(css("#seat dd"))[0] == "16°"
  expect ["x2", "y2"].map(name => tab.attribute(css("#plan .to-speaker"), name) else "")
    == ["600", "550"]
  click_seat(tab, "A1")
  expect read_text(tab, "#reasons li")
    == "The interpreter is seen 178° from straight in front, and the limit is 75°."
}

test "the spots follow the facing" {
  tab = open_with(facing_chairs())
  (wall, seat) = each(("Back", "A1"), ("Front", "A2"))
  wait(1s)
  tab.type("Wall faced by speaker and interpreter", wall)
  wait(1s)
  expect read_text(tab, "#spot-1 :is(strong, b)") == "1 seat|1 short"
  tab.click("Stand at spot 1")
  expect read_text(tab, "#reserved li") == seat
}

test "the picture from a seat shows two faces from in front, and two backs from behind" {
  tab = open_with(facing_chairs())
  expect tab.count(css("#view .eye")) == 4 and tab.count(css("#view .back-of-head")) == 0
  expect tab.count(css("#view .interpreter > :last-child .hand")) == 2
  click_seat(tab, "A2")
  expect tab.count(css("#view .eye")) == 0 and tab.count(css("#view .back-of-head")) == 2
  expect tab.count(css("#view .interpreter > :first-child .hand")) == 2
}

// The seat looks toward the front wall, so the room's left is the picture's left.
test "the picture from a seat has an interpreter who's side on look and sign to that side" {
  (facing, side) = each((Wall.left, -1.0), (Wall.right, 1.0))
  tab = open_with(Room { ..room_with_chairs([(500, 500)]), facing })
  for part in [".eye", ".hand[cy='44']", ".hand[cy='21']"] {
    x = tab.attribute(css("#view .interpreter {part}"), "cx") else panic("{part} isn't drawn")
    expect side * (x.to_float() else 0.0) > 5.0
  }
}
