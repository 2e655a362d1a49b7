// How the spots and the remedies allow for kept seats, and name those that wouldn't be reserved.
import test_tabs { BrowserTab, css, wait }
import ./page_helpers { enter, open_with, read_text, toggle }
import ./rules/examples { Example }
import ./rules/room { Pillar, Room, RoomWindow, Span }
import ./rules/samples { at, the_hall, the_seminar, with_kept, with_parties }
import ./rules/wording

with test_tabs

const a1_lapses = "Kept seat A1 wouldn’t be reserved."

fn keep_a1() -> BrowserTab {
  tab = open_with(with_kept(Room { ..Example.town_hall.room(), requested: 2 }, ["A1"]))
  wait(1s)
  tab
}

fn spot(tab: BrowserTab, number: Int) -> Text { read_text(tab, "#spot-{number} > *") }

test "of the spots with no shortfall, one that reserves the kept seat comes first" {
  tab = keep_a1()
  expect spot(tab, 1) == "5 seats|no shortfall|3.00 m from left|0.75 m from front"
  expect spot(tab, 2) == "12 seats|no shortfall|4.50 m from left|0.50 m from front|{a1_lapses}"
  expect spot(tab, 3) == "4 seats|no shortfall|5.25 m from left|1.25 m from front|{a1_lapses}"
  tab.click("Stand at spot 1")
  expect read_text(tab, "#reserved li") == "A1 kept|A2"
}

test "the least shortfall still comes before a kept seat" {
  tab = keep_a1()
  enter(tab, "Single seats", "8")
  expect spot(tab, 1) == "12 seats|no shortfall|4.50 m from left|0.50 m from front|{a1_lapses}"
  expect spot(tab, 2) == "5 seats|3 short|3.00 m from left|0.75 m from front"
  expect spot(tab, 3) == "4 seats|4 short|5.25 m from left|1.25 m from front|{a1_lapses}"
}

test "a remedy names the kept seat that would lapse" {
  tab = open_with(with_kept(Example.ballroom.room(), ["E17"]))
  expect read_text(tab, "#remedies p:last-child > *")
    == "Use a 20 cm riser|4 seats in all, 8 short|Kept seat E17 wouldn’t be reserved."
  tab.click("Use a 20 cm riser")
  expect read_text(tab, "#reserved li") == "A19|A20|A21|B20"
  expect read_text(tab, "#lapsed p") == "Kept, but not reserved: E17 (doesn’t pass the checks)."
}

test "each spot names the kept seats that choosing it warns of, even one that's off the plan" {
  var room = with_kept(the_hall(), ["A1", "A4", "A10"])
  room.pillars.push(Pillar { at: at(870, 450), diameter: 20 })
  tab = open_with(room)
  wait(1s)
  for number in 1..=3 {
    said = read_text(tab, "#spot-{number} em")
    tab.click("Stand at spot {number}")
    names = tab.texts(css("#lapsed button")).map(label => label.replace("Release ", ""))
    expect names.has("A10")
    expect said.ends_with(" {wording.listed(names)} wouldn’t be reserved.")
  }
}

test "with many kept seats, a spot names a few and counts the rest" {
  tab = open_with(with_kept(the_hall(), ["A5", "E1", "E2", "E3", "E4", "E5"]))
  wait(1s)
  expect read_text(tab, "#spot-1 em") == "Kept seats E1, E2, E3 and 2 more wouldn’t be reserved."
}

test "a remedy that brings a kept seat back doesn't name it" {
  tab = open_with(with_kept(Example.town_hall.room(), ["A1", "B2", "E1"]))
  expect read_text(tab, "#lapsed button") == "Release B2|Release E1"
  expect read_text(tab, "#remedies p:first-of-type :is(button, small)")
    == "Draw the blinds|Kept seat E1 wouldn’t be reserved."
}

// A4 is in the middle of seven, so no four chairs in its row are side by side without it.
test "the spots allow for a kept seat" {
  var room = with_parties(the_seminar(), [(4, 0)], 1)
  room.blocks[0].rows = 1
  tab = open_with(room)
  wait(1s)
  expect read_text(tab, "#spot-1 b") == "no shortfall"
  toggle(tab, "Keep this seat", "A4")
  wait(1s)
  expect read_text(tab, "#spot-1 b") == "4 short"
}

test "a remedy allows for a kept seat" {
  (kept, left) = each(("A1", "no shortfall"), ("A4", "4 short"))
  var room = with_kept(with_parties(the_seminar(), [(4, 0)], 1), [kept])
  room.blocks[0].rows = 1
  room.windows = [RoomWindow { span: Span { wall: :front, start: 0, width: 750 } }]
  tab = open_with(room)
  expect read_text(tab, "#remedies p > *") == "Draw the blinds|6 seats in all, {left}"
}

test "the list has kept seats row by row and a spot block by block, whichever was kept first" {
  tab = open_with(the_hall(singles: 4))
  for seat in ["C7", "A10", "B4", "A9"] { toggle(tab, "Keep this seat", seat) }
  wait(1s)
  expect read_text(tab, "#reserved li") == "A9 kept|A10 kept|B4 kept|C7 kept"
  expect [1, 2, 3].map(number => spot(tab, number)) == [
    "12 seats|no shortfall|4.50 m from left|0.50 m from front",
    "4 seats|no shortfall|5.25 m from left|1.25 m from front|Kept seats B4 and A10 wouldn’t be reserved.",
    "5 seats|no shortfall|3.00 m from left|0.75 m from front|Kept seats B4, A9, A10 and C7 wouldn’t be reserved.",
  ]
}
