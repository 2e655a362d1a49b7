// Which way the interpreter and the speaker face, and the seats that this rules out.
import test_tabs { css }
import ./pages { click_seat, open_with, read_text }
import ./rules/room { Room }
import ./rules/samples { at, meeting }

with test_tabs

// A1 and A2 face each other, with the interpreter between them.
fn facing_chairs() -> Room {
  var room = Room { ..meeting(at(600, 500), at(480, 480), [(500, 900), (500, 100)]), requested: 2 }
  room.blocks[1].angle = 180
  room
}

test "a seat that sees the interpreter's back isn't reserved" {
  tab = open_with(facing_chairs())
  expect read_text(tab, "#outcome, #reserved li") == "1 short: 1 of 2 seats reserved|A1"
  click_seat(tab, "A2")
  expect read_text(tab, "#reasons li")
    == "The interpreter is seen from 177° round, and the limit is 75°."
}
