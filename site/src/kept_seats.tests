// Keeping a seat and releasing it, and the warning when a kept seat isn't reserved.
import test_tabs { BrowserTab, css, open_tab }
import ./page_helpers {
  choose_file, click_seat, enter, four_chairs, open_with, read_text, saved_room, toggle,
}
import ./rules/room { Pillar, Room }
import ./rules/samples { at, the_hall, the_seminar, with_kept, with_parties }

with test_tabs

// Returns the headline, and then each party's seats and the singles'.
fn listing(tab: BrowserTab) -> Text { read_text(tab, "#outcome, .party :is(li, p)") }

fn padlocked(tab: BrowserTab) -> Text { read_text(tab, "#plan .chair:has(.padlock)") }

fn expect_a9_kept(tab: BrowserTab) {
  expect listing(tab) == "2 seats reserved|A5|A9 kept"
  expect read_text(tab, "#plan .chair.reserved") == "A5|A9" and padlocked(tab) == "A9"
  tab.click("Every seat")
  expect read_text(tab, "tr:has(.verdict.reserved) :is(button, .verdict, .kept)")
    == "A5|Reserved|A9|Reserved|Kept"
  expect tab.count(css("tr .kept")) == 1
  tab.click("Floor plan")

  tab.click("Print plan")
  expect tab.texts(css("#sheet .summary > *")) == [
    "2 seats reserved",
    "A5 and A9",
    "Kept at an attendee’s request: A9. Please don’t swap it for another seat.",
  ]
  expect read_text(tab, "#sheet .chair:has(.padlock)") == "A9"
  expect read_text(tab, "#sheet .key").ends_with(" A padlock marks a kept seat.")
  sign = "Reserved|for a clear view of the interpreter"
  expect read_text(tab, "#signs li > *") == "{sign}|Seat A5|{sign}|Seat A9"
  tab.click("Close")
}

test "a kept seat shows everywhere, outlasts a reload and a file, and can be released" {
  tab = open_with(the_hall(singles: 2))
  expect listing(tab) == "2 seats reserved|A4|A5"
  toggle(tab, "Keep this seat", "A9")
  expect_a9_kept(tab)
  tab.reload()
  expect_a9_kept(tab)

  tab.click("Save")
  file = tab.downloads()[0]
  tab.click("New")
  tab.click("Empty room")
  tab.click("Replace it")
  choose_file(tab, file.text())
  expect_a9_kept(tab)

  tab.click("Show kept seat A9")
  expect tab.is_checked("Keep this seat")
  tab.click("Keep this seat")
  expect listing(tab) == "2 seats reserved|A4|A5" and saved_room(tab) == the_hall(singles: 2)
}

test "a flagged seat can be kept, though seats with no flag are free" {
  tab = open_with(the_hall(singles: 2))
  toggle(tab, "Keep this seat", "B7")
  expect listing(tab) == "2 seats reserved|A5|B7 kept"
  expect read_text(tab, "#reasons .caution").ends_with("in the way, but this seat is kept.")
  tab.click("Print plan")
  expect read_text(tab, "#sheet .kept").starts_with("Kept at an attendee’s request: B7. ")
  expect read_text(tab, "#sheet .flagged").starts_with("Flagged: B7. ")
}

test "a kept seat stays reserved when the interpreter moves" {
  tab = open_with(with_kept(the_hall(singles: 2), ["A9"]))
  enter(tab, "From left wall", "4.75")
  expect listing(tab) == "2 seats reserved|A5|A9 kept"
  toggle(tab, "Keep this seat", "A9")
  expect listing(tab) == "2 seats reserved|A5|A6"
}

test "a party moves for a kept seat" {
  tab = open_with(with_parties(the_hall(), [(4, 0)], 1))
  expect listing(tab) == "5 seats reserved|A3|A4|A5|A6|C7"
  toggle(tab, "Keep this seat", "A5")
  expect listing(tab) == "5 seats reserved|A7|A8|A9|A10|A5 kept"
}

test "a party goes unseated for a kept seat" {
  tab = open_with(with_parties(the_seminar(), [(4, 0)], 1))
  expect listing(tab) == "5 seats reserved|A3|A4|A5|A6|A2"
  toggle(tab, "Keep this seat", "A4")
  expect listing(tab) == "4 short: 1 of 5 seats reserved|Couldn’t be seated together.|A4 kept"
  tab.click("Print plan")
  expect tab.texts(css("#sheet .summary :is(strong, li, p)")) == [
    "4 short: 1 of 5 seats reserved",
    "Party 1: Couldn’t be seated together.",
    "Single seats: A4.",
    "Kept at an attendee’s request: A4. Please don’t swap it for another seat.",
  ]
}

test "a party that's added later doesn't get a kept seat" {
  tab = open_with(with_kept(the_hall(singles: 1), ["A5"]))
  tab.click("Parties")
  tab.click("Add a party")
  expect listing(tab) == "3 seats reserved|A3|A4|A5 kept"
}

test "the single seats go up with the seats that are kept, and can't be set below them" {
  tab = open_with(the_seminar(singles: 0))
  toggle(tab, "Keep this seat", "A1")
  expect tab.value("Single seats") == "1"
  toggle(tab, "Keep this seat", "A2")
  expect tab.value("Single seats") == "2" and listing(tab) == "2 seats reserved|A1 kept|A2 kept"
  enter(tab, "Single seats", "1")
  expect tab.is_visible("Enter 2 to 1000.") and tab.value("Single seats") == "2"
  enter(tab, "Single seats", "3")
  expect listing(tab) == "3 seats reserved|A1 kept|A2 kept|A6"
  tab.click("Undo")
  tab.click("Undo")
  expect tab.value("Single seats") == "1" and padlocked(tab) == "A1"
}

test "a kept seat moves with its block, and is released for good when it's taken" {
  tab = open_with(with_kept(the_seminar(singles: 1), ["A2"]))
  tab.click("Chair block 1")
  enter(tab, "From front wall", "4.1")
  expect listing(tab) == "1 seat reserved|A2 kept"
  expect read_text(tab, "#plan .chair[transform='translate(225 410)']:has(.padlock)") == "A2"
  tab.click("Taken by someone else")
  expect listing(tab) == "1 seat reserved|A6" and padlocked(tab) == ""
  tab.click("Taken by someone else")
  expect read_text(tab, "#seat h2") == "Seat A2" and not tab.is_checked("Keep this seat")
  expect listing(tab) == "1 seat reserved|A6"
}

test "a chair that's taken away and put back isn't kept" {
  tab = open_with(with_kept(the_seminar(singles: 1), ["A2"]))
  tab.click("Take this chair away")
  tab.click("Chair block 1")
  tab.click("Put back 1 chair")
  expect saved_room(tab) == the_seminar(singles: 1)
}

test "a companion's seat can be kept if it's recommended" {
  tab = open_with(with_parties(the_seminar(), [(1, 2)], 5))
  click_seat(tab, "A7")
  expect read_text(tab, "#seat .verdict") == "Companion" and not tab.is_visible("Keep this seat")
  tab.click("Show companion’s seat A5")
  tab.click("Keep this seat")
  expect listing(tab) == "6 seats reserved|B4|B2 companion|B3 companion|A2|A3|A4|A5 kept|A6"
}

test "a rejected seat and a taken one have no switch" {
  tab = open_with(four_chairs())
  expect tab.is_visible("Keep this seat")
  tab.click("Taken by someone else")
  expect not tab.is_visible("Keep this seat")
  click_seat(tab, "A2")
  expect not tab.is_visible("Keep this seat")
}

test "the card stays on the seat that's released, though it's no longer reserved" {
  tab = open_with(with_kept(the_seminar(singles: 1), ["A2"]))
  tab.click("Keep this seat")
  expect read_text(tab, "#seat h2, #seat .verdict") == "Seat A2|Recommended"
}

test "two tabs that keep seats by turns lose none of them" {
  tab = open_with(the_seminar(singles: 0))
  other = open_tab("/")
  toggle(tab, "Keep this seat", "A1")
  toggle(other, "Keep this seat", "A2")
  toggle(tab, "Keep this seat", "A3")
  toggle(other, "Keep this seat", "A1")
  expect padlocked(tab) == "A2|A3" and padlocked(other) == "A2|A3"
  expect tab.value("Single seats") == "3"
}

test "the printout names several kept seats row by row" {
  tab = open_with(with_kept(the_hall(singles: 4), ["B4", "A9", "A3"]))
  tab.click("Print plan")
  expect read_text(tab, "#sheet .kept")
    == "Kept at an attendee’s request: A3, A9 and B4. Please don’t swap them for other seats."
}

// From 75 cm out, the interpreter's hands cross the speaker's face for A9.
test "a kept seat that lapses after a move is named and gets no sign, until it passes again" {
  tab = open_with(with_kept(the_hall(singles: 1), ["A9"]))
  expect tab.count(css("#lapsed")) == 0
  enter(tab, "From front wall", "0.75")
  warning = "Kept, but not reserved: A9 (doesn’t pass the checks)."
  expect read_text(tab, "#lapsed p") == warning and listing(tab) == "1 seat reserved|A5"
  expect read_text(tab, "#plan .chair.rejected:has(.padlock)") == "A9"
  tab.click("Print plan")
  expect tab.texts(css("#sheet .summary > *")) == ["1 seat reserved", "A5", warning]
  expect read_text(tab, "#signs b") == "Seat A5"
  tab.click("Close")
  enter(tab, "From front wall", "0.5")
  expect listing(tab) == "1 seat reserved|A9 kept" and tab.count(css("#lapsed")) == 0
}

test "a kept seat that's rejected can be released from its card or from the warning" {
  room = Room { ..the_hall(singles: 1), interpreter: at(450, 75) }
  tab = open_with(with_kept(room, ["A9"]))
  click_seat(tab, "A9")
  tab.click(each("Keep this seat", "Release A9"))
  expect saved_room(tab) == room and tab.count(css("#lapsed")) == 0
}

test "a kept chair with a pillar on it is named, and still counts until it's released" {
  var room = with_kept(the_hall(singles: 0), ["A4", "A10"])
  room.pillars.push(Pillar { at: at(870, 450), diameter: 20 })
  tab = open_with(room)
  expect read_text(tab, "#lapsed p") == "Kept, but not reserved: A10 (no room for the chair)."
  enter(tab, "Single seats", "1")
  expect tab.is_visible("Enter 2 to 1000.")
  tab.click("Release A10")
  enter(tab, "Single seats", "1")
  expect listing(tab) == "1 seat reserved|A4 kept" and tab.count(css("#lapsed")) == 0
}

test "a double click releases only one seat" {
  tab = open_with(Room {
    ..with_kept(the_hall(singles: 0), ["A4", "A5"]),
    interpreter: at(375, 125),
  })

  tab.double_click("Release A4")
  expect padlocked(tab) == "A5"
}

test "two kept chairs with the same slot in different blocks are told apart" {
  tab = open_with(the_hall(singles: 2))
  for seat in ["A3", "A9"] { toggle(tab, "Keep this seat", seat) }
  enter(tab, "From front wall", "0.75")
  expect listing(tab) == "2 seats reserved|A3 kept|A5"
  expect read_text(tab, "#lapsed p") == "Kept, but not reserved: A9 (doesn’t pass the checks)."
  tab.click("Release A9")
  expect listing(tab) == "2 seats reserved|A3 kept|A5" and padlocked(tab) == "A3"
}

test "a kept chair stays kept, with no warning, when a change to an earlier block renames it" {
  tab = open_with(with_kept(the_hall(singles: 2), ["A9"]))
  tab.click("Chair block 1")
  enter(tab, "Chairs in a row", "7")
  expect listing(tab) == "2 seats reserved|A5|A10 kept" and tab.count(css("#lapsed")) == 0
  tab.click("Remove Chair block 1")
  expect listing(tab) == "2 seats reserved|A3 kept|C1" and tab.count(css("#lapsed")) == 0
}
