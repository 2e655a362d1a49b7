// Marking a seat as taken by someone else.
import test_tabs { css, open_tab, wait }
import ./page_helpers { click_seat, enter, four_chairs, open_with, read_text, saved_room, toggle }
import ./rules/room { Room }
import ./rules/samples { the_seminar }

with test_tabs

test "a taken seat isn't given out or counted, and still blocks the seats behind it" {
  tab = open_with(the_seminar())
  for seat in ["A4", "A5"] { toggle(tab, "Taken by someone else", seat) }
  expect read_text(tab, "#tally") == "5 of 21 seats recommended"
  expect read_text(tab, "#reserved li") == "A2|A3|A6"
  expect read_text(tab, "#plan .chair.taken:has(.cross)") == "A4|A5"
  click_seat(tab, "B5")
  expect read_text(tab, "#seat .verdict") == "Rejected"
  click_seat(tab, "B4")
  expect tab.count(css("#reasons .caution")) > 0
  tab.click("Every seat")
  expect read_text(tab, "tr:has(.verdict.taken) > :nth-child(-n+2)") == "A4|Taken|A5|Taken"
}

test "the card stays on a seat that's marked, and can free it" {
  tab = open_with(four_chairs())
  tab.click("Taken by someone else")
  expect read_text(tab, "#seat h2, #seat .verdict, #reserved li") == "A3|A4|Seat A1|Taken"
  tab.click("Taken by someone else")
  expect saved_room(tab) == four_chairs()
}

test "a taken seat that's rejected still gives its reasons" {
  tab = open_with(four_chairs())
  toggle(tab, "Taken by someone else", "A2")
  expect read_text(tab, "#seat .verdict, #reasons li")
    == "Taken|The signing space is blocked by the person in A3."
}

test "a mark moves with its block, is shared between tabs, and can be undone" {
  tab = open_with(the_seminar())
  other = open_tab("/")
  toggle(tab, "Taken by someone else", "A4")
  tab.click("Chair block 1")
  enter(tab, "From front wall", "4.5")
  expect read_text(other, "#plan .taken[transform='translate(375 450)']") == "A4"
  other.reload()
  expect read_text(other, "#plan .taken") == "A4"
  tab.click("Undo")
  tab.click("Undo")
  expect saved_room(other) == the_seminar()
}

test "a mark outlasts its chair being taken away, but not its row" {
  tab = open_with(the_seminar())
  for seat in ["C1", "A4"] { toggle(tab, "Taken by someone else", seat) }
  tab.click("Take this chair away")
  tab.click("Chair block 1")
  tab.click("Put back 1 chair")
  enter(tab, "Rows", "2")
  enter(tab, "Rows", "3")
  expect read_text(tab, "#plan .taken") == "A4"
}

test "a spot doesn't count on a taken seat" {
  tab = open_with(four_chairs())
  for seat in ["A1", "A3", "A4"] { toggle(tab, "Taken by someone else", seat) }
  wait(1s)
  expect read_text(tab, "#spot-1 strong").starts_with("1 seat")
}

test "the printout names the taken seats, and doesn't say that they fail" {
  tab = open_with(Room { ..four_chairs(), requested: 3 })
  toggle(tab, "Taken by someone else", "A3")
  tab.click("Print plan")
  expect tab.texts(css("#sheet .summary > *")) == [
    "1 short: 2 of 3 seats reserved",
    "A1 and A4",
    "Taken by someone else: A3.",
    "No other seat passes the checks and is free. Please don’t make up the number with one.",
  ]
  expect read_text(tab, "#sheet .chair.taken, #signs b") == "A3|Seat A1|Seat A4"
}
