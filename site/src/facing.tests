// Which way the interpreter and the speaker face, and the seats that this rules out.
import test_tabs { css, wait }
import ./pages { click_seat, open_with, read_text }
import ./rules/room { Room }
import ./rules/samples { at, meeting }

with test_tabs

// A1 and A2 face each other, with the interpreter between them.
fn facing_chairs() -> Room {
  var room = Room { ..meeting(at(600, 500), at(480, 480), [(500, 900), (500, 100)]), requested: 2 }
  room.blocks[1].angle = 180
  room
}

test "a seat that sees the interpreter's back isn't reserved" {
  tab = open_with(facing_chairs())
  expect read_text(tab, "#outcome, #reserved li") == "1 short: 1 of 2 seats reserved|A1"
  click_seat(tab, "A2")
  expect read_text(tab, "#reasons li")
    == "The interpreter is seen from 177° round, and the limit is 75°."
}

test "when they turn to the front wall, the speaker changes sides, and so does the reserved seat" {
  tab = open_with(facing_chairs())
  tab.type("Wall that the speaker and interpreter face", "Front")
  expect read_text(tab, "#outcome, #reserved li") == "1 short: 1 of 2 seats reserved|A2"
  expect read_text(tab, "#seat h2") == "Seat A2" and tab.texts(css("#seat dd"))[0] == "16°"
  expect ["x2", "y2"].map(name => tab.attribute(css("#plan .to-speaker"), name) else "")
    == ["600", "550"]
  click_seat(tab, "A1")
  expect read_text(tab, "#reasons li")
    == "The interpreter is seen from 178° round, and the limit is 75°."
}

test "the spots follow the facing" {
  tab = open_with(facing_chairs())
  (wall, seat) = each(("Back", "A1"), ("Front", "A2"))
  wait(1s)
  tab.type("Wall that the speaker and interpreter face", wall)
  wait(1s)
  expect read_text(tab, "#spot-1 strong") == "1 seat, 1 short"
  tab.click("Stand at spot 1")
  expect read_text(tab, "#reserved li") == seat
}
