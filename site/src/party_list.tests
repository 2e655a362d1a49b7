// Entering the parties, and putting them in order.
import json
import test_tabs { BrowserTab, css, open_tab }
import ./page_helpers { choose_file, enter, open_with, read_text, saved_room }
import ./rules/room { Party, Room }
import ./rules/samples { the_hall, the_seminar, with_parties }

with test_tabs

fn open_parties(room: Room) -> BrowserTab {
  tab = open_with(room)
  tab.click("Parties")
  tab
}

fn party_field(number: Int, label: Str) -> Text {
  css("#party-fields-{number} input[aria-label='{label}']")
}

fn seating(tab: BrowserTab) -> Text { read_text(tab, "#outcome, .party :is(h3, li, p)") }

test "a party that's entered is the same in another tab, after a reload and from a file" {
  tab = open_parties(the_hall(singles: 2))
  other = open_tab("/")
  tab.click("Add a party")
  enter(tab, party_field(1, "Name"), " Family ")
  enter(tab, party_field(1, "Companions"), "2")
  expected = "4 seats reserved|Family|A3|A4|A1 companion|A2 companion|Singles|A5|A6"
  expect seating(tab) == expected and seating(other) == expected
  tab.reload()
  expect seating(tab) == expected

  tab.click("Save")
  fresh = open_tab("/", browser: "phone")
  choose_file(fresh, tab.downloads()[0].text())
  expect seating(fresh) == expected
}

test "adding parties moves the first one out of their way" {
  tab = open_parties(with_parties(the_hall(), [(2, 0)], 0))
  expect seating(tab) == "2 seats reserved|Party 1|A4|A5"
  for number in [2, 3] {
    tab.click("Add a party")
    enter(tab, party_field(number, "Deaf members"), "4")
  }

  expect seating(tab) == "10 seats reserved|Party 1|C7|C8|Party 2|A3|A4|A5|A6|Party 3|A7|A8|A9|A10"
}

test "a party that's moved to the top comes first, until one Undo" {
  tab = open_parties(with_parties(the_seminar(), [(3, 0), (4, 0), (2, 0)], 0))
  before = seating(tab)
  tab.focus("Move Party 2")
  for key in ["space", "up", "space"] { tab.press(key) }
  expect seating(tab)
    == "3 short: 6 of 9 seats reserved|Party 1|A3|A4|A5|A6|Party 2|Couldn’t be seated together.|Party 3|A1|A2"
  expect tab.is_focused("Move Party 1")
  tab.click("Undo")
  expect seating(tab) == before
}

test "a party can be dragged down the list" {
  tab = open_parties(with_parties(the_seminar(), [(3, 0), (4, 0), (2, 0)], 0))
  tab.drag("Move Party 1", "Move Party 3")
  expect saved_room(tab).parties.map(party => party.deaf) == [4, 2, 3]
}

test "a double click removes one party, and blank names follow their positions" {
  parties = [Party { name: "Club" }, Party { name: "\u{a0}", deaf: 1 }, Party { deaf: 3 }]
  tab = open_parties(Room { ..the_hall(), parties, requested: 0 })
  expect read_text(tab, ".party h3") == "Club|Party 2|Party 3"
  tab.double_click("Remove Club")
  expect saved_room(tab).parties == parties[1..]
    and read_text(tab, ".party h3") == "Party 1|Party 2"
}

test "an entry that's out of range is turned down" {
  (label, most, too_much, problem) = each(
    ("Deaf members", "8", "9", "Enter 1 to 8."),
    ("Deaf members", "1", "0", "Enter 1 to 8."),
    ("Companions", "4", "5", "Enter 0 to 4."),
    ("Name", "🤟".repeat(40), "a".repeat(41), "Enter up to 40 characters."),
  )

  tab = open_parties(with_parties(the_hall(), [(2, 0)], 0))
  enter(tab, party_field(1, label), most)
  expect not tab.is_visible(problem)
  enter(tab, party_field(1, label), too_much)
  expect tab.is_visible(problem) and tab.value(label) == most
}

test "a ninth party can't be added" {
  tab = open_parties(the_hall())
  for _ in 0..8 { tab.click("Add a party") }
  expect tab.is_disabled("Add a party") and saved_room(tab).parties.size == 8
}

test "a file with nine parties is refused, as is a party that's out of range" {
  (parties, is_opened) = each(
    (List.filled(8, `{"deaf":8,"companions":4}`).join(","), true),
    (List.filled(9, `{"deaf":1}`).join(","), false),
    (`{"deaf":0}`, false),
    (`{"companions":5}`, false),
    (`{"name":"` + "a".repeat(41) + `"}`, false),
  )

  text = json.encode(the_hall()).replace(`"parties":[]`, `"parties":[` + parties + "]")
  tab = open_tab("/")
  choose_file(tab, text)
  expect tab.is_visible("That file isn’t a room that this page saved.") != is_opened
  expect tab.count(css(".party h3")) == if is_opened { 9 } else { 0 }
}
