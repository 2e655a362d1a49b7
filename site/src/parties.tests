// How the page and the printout show where the parties sit.
import test_tabs { css }
import ./page_helpers { click_seat, enter, open_with, read_text, toggle }
import ./rules/room { Party, Room }
import ./rules/samples { the_hall, the_seminar, with_kept, with_parties }

with test_tabs

fn family() -> Room {
  Room { ..the_hall(), parties: [Party { name: "Family", deaf: 2, companions: 2 }], requested: 2 }
}

test "the headline counts the Deaf attendees, and each party shows its seats" {
  tab = open_with(family())
  expect read_text(tab, "#outcome, #companions") == "4 seats reserved|2 more for companions"
  expect read_text(tab, "#party-1 :is(h3, li)") == "Family|A3|A4|A1 companion|A2 companion"
  expect read_text(tab, "#reserved :is(h3, li)") == "Singles|A5|A6"
}

test "the plan and the table tell a companion's seat by more than its colour" {
  tab = open_with(family())
  expect read_text(tab, "#plan .chair.reserved:has(rect.cushion)") == "A3|A4|A5|A6"
  expect read_text(tab, "#plan .chair:has(circle.cushion)") == "A1|A2"
  tab.click("Every seat")
  expect read_text(tab, "tr:has(.verdict.companion) > :nth-child(-n+2)")
    == "A1|Companion|A2|Companion"
}

test "a companion's seat that's rejected still gives its reasons" {
  tab = open_with(Room { ..family(), parties: [] })
  click_seat(tab, "A1")
  reasons = read_text(tab, "#reasons li:not(.clear)")
  expect not reasons.is_empty()
  other = open_with(family())
  other.click("Show companion’s seat A1")
  expect read_text(other, "#seat .verdict, #sitter, #reasons li")
    == "Companion|For a companion in Family|{reasons}"
}

test "a party that doesn't fit is named, and its companions aren't counted" {
  tab = open_with(with_parties(the_seminar(), [(3, 0), (5, 1), (2, 0)], 0))
  expect read_text(tab, "#outcome, #companions") == "5 short: 5 of 10 seats reserved"
  expect read_text(tab, ".party :is(h3, li, p)")
    == "Party 1|A4|A5|A6|Party 2|Couldn’t be seated together.|Party 3|A2|A3"
}

test "a party moves when more single seats are asked for" {
  tab = open_with(with_parties(the_seminar(), [(1, 2)], 5))
  expect read_text(tab, "#plan .chair.companion") == "A5|A7"
  enter(tab, "Single seats", "7")
  expect read_text(tab, "#plan .chair.companion") == "B2|B3"
  expect read_text(tab, "#outcome") == "1 short: 7 of 8 seats reserved"
}

test "the printout lists a party's seats, and its signs promise the companions no view" {
  tab = open_with(family())
  tab.click("Print plan")
  expect tab.texts(css("#sheet .summary :is(strong, li, p)")) == [
    "4 seats reserved, with 2 more for companions",
    "Family: A3 and A4, with companions in A1 and A2.",
    "Single seats: A5 and A6.",
  ]
  expect read_text(tab, "#sheet .chair:has(circle.cushion)") == "A1|A2"
  expect read_text(tab, "#sheet .key")
    == "Dark seats are reserved. Round ones are for companions. Square ones with a heavy outline are good too, if more are needed."
  expect List.filled_by(
    tab.count(css("#signs li")),
    index => read_text(tab, "#signs li:nth-child({index + 1}) > *"),
  )
    == [
      "Reserved|for a clear view of the interpreter|Family|Seat A3",
      "Reserved|for a clear view of the interpreter|Family|Seat A4",
      "Reserved|for a companion|Family|Seat A1",
      "Reserved|for a companion|Family|Seat A2",
      "Reserved|for a clear view of the interpreter|Seat A5",
      "Reserved|for a clear view of the interpreter|Seat A6",
    ]
}

test "the printout names a Deaf member's seat that's flagged" {
  tab = open_with(with_parties(the_hall(), [(2, 0), (4, 0), (4, 0)], 0))
  tab.click("Print plan")
  expect read_text(tab, "#sheet .flagged").starts_with("Flagged: C8. ")
}

test "the printout names an unseated party, and doesn't say that nothing passes while A1 is free" {
  tab = open_with(with_parties(the_seminar(), [(3, 0), (4, 0), (2, 0)], 0))
  tab.click("Print plan")
  expect tab.texts(css("#sheet .summary :is(strong, li, p)")) == [
    "4 short: 5 of 9 seats reserved",
    "Party 1: A4, A5 and A6.",
    "Party 2: Couldn’t be seated together.",
    "Party 3: A2 and A3.",
  ]
  expect read_text(tab, "#sheet .chair.recommended") == "A1|B4"
}

test "a recommended seat that a companion has isn't free" {
  var room = with_parties(the_seminar(), [(5, 2)], 2)
  room.blocks[0].rows = 1
  tab = open_with(room)
  tab.click("Print plan")
  expect tab.texts(css("#sheet .summary p"))
    == ["No other seat passes the checks and is free. Please don’t make up the number with one."]
  expect read_text(tab, "#sheet .key") == "Dark seats are reserved. Round ones are for companions."
}

test "one companion is spoken of as one" {
  tab = open_with(with_parties(the_seminar(), [(6, 1)], 0))
  tab.click("Print plan")
  expect read_text(tab, "#sheet .summary :is(strong, li)")
    == "6 seats reserved, with 1 more for a companion|Party 1: A1, A2, A3, A4, A5 and A6, with a companion in A7."
}

test "the printout has the parties and the singles, and then the kept, flagged and taken seats" {
  tab = open_with(with_kept(with_parties(the_hall(), [(2, 1), (3, 0), (4, 0)], 3), ["B7"]))
  toggle(tab, "Taken by someone else", "A5")
  tab.click("Print plan")
  expect tab.texts(css("#sheet .summary :is(strong, li, p)")) == [
    "4 short: 8 of 12 seats reserved, with 1 more for a companion",
    "Party 1: A3 and A4, with a companion in A2.",
    "Party 2: A7, A8 and A9.",
    "Party 3: Couldn’t be seated together.",
    "Single seats: A6, B7 and C7.",
    "Kept at an attendee’s request: B7. Please don’t swap it for another seat.",
    "Flagged: B7. Check with people seated, since a neighbour who leans or is taller could block the view.",
    "Taken by someone else: A5.",
  ]
  expect tab.texts(css("#signs b"))
    == ["A3", "A4", "A2", "A7", "A8", "A9", "A6", "B7", "C7"].map(name => "Seat {name}")
}
