// The suggested standing spots.
import test_tabs { BrowserTab, css, open_tab, wait }
import ./page_helpers { enter, open_with, read_text, saved_room }
import ./rules/plan { Plan }
import ./rules/room { Room, RoomWindow, Screen, Span }
import ./rules/samples { at, bare_room, room_with_chairs, the_hall, with_parties }

with test_tabs

// All three seats are clear once the interpreter is to the right of the speaker, and so is off the
// line through A2 and A3. There's only room there for two spots that are a metre apart.
fn three_chairs() -> Room {
  Room { ..room_with_chairs([(650, 500), (500, 500), (500, 400)]), requested: 2 }
}

test "each suggested spot gives the seats that it says, at the place that it says" {
  tab = open_with(Room { ..three_chairs(), requested: 5 })
  wait(1s)
  (number, seats) = each((1, 3), (2, 3), (3, 2))
  expect read_text(tab, "#spot-{number} :is(strong, b)") == "{seats} seats|{5 - seats} short"
  tab.click("Stand at spot {number}")
  expect read_text(tab, "#tally") == "{seats} of 3 seats recommended"
  (x, y) = (tab.value("From left wall"), tab.value("From front wall"))
  expect read_text(tab, "#spot-{number} small") == "{x} m from left|{y} m from front"
  expect read_text(tab, "#spots [aria-pressed=true] .pin") == "{number}"
}

// Returns how many places give any seats, and how many of those give the most.
fn count_dots(tab: BrowserTab) -> (Int, Int) {
  (tab.count(css(".spot-map circle")), tab.count(css(`.spot-map [opacity="0.40"]`)))
}

test "the spots follow the attendee's limits and heights" {
  screen = Screen { span: Span { wall: :front, start: 700, width: 200 } }
  room = Room { ..three_chairs(), screen, has_riser: true }
  tab = open_with(room)
  wait(1s)
  dots_before = count_dots(tab)
  tab.click("Attendee")
  (label, entry) = each(
    ("Swing to speaker", "10"),
    ("Swing to screen", "35"),
    ("Head turn", "10"),
    ("Distance", "3.5"),
    ("Round interpreter", "10"),
    ("Round screen", "32"),
    ("Attendee’s eyes", "80"),
    ("Others’ heads", "100"),
  )

  enter(tab, label, entry)
  wait(1s)
  edited = saved_room(tab)
  counts = spots.candidates(edited, Plan(edited).seats)
    .map(at => Plan(Room { ..edited, interpreter: at }).available_count())
  most = counts.max() else 0
  expect count_dots(tab) == (counts.count(seats => seats > 0), counts.count(seats => seats == most))
  expect count_dots(tab) != dots_before
  expect tab.count(css("#spots button")) > 0
  for number in 1..=tab.count(css("#spots button")) {
    promised = read_text(tab, "#spot-{number} strong").cut(' ').0
    tab.click("Stand at spot {number}")
    expect read_text(tab, "#tally") == "{promised} of 3 seats recommended"
  }
}

test "the town hall's best spot keeps the hands off the speaker's face" {
  tab = open_tab("/")
  wait(1s)
  expect read_text(tab, "#spot-1 > *") == "12 seats|no shortfall|4.50 m from left|0.50 m from front"
}

test "suggestions for an earlier room are never shown" {
  tab = open_with(three_chairs())
  wait(1s)
  expect tab.count(css("#spots button")) == 3 and tab.count(css(".spot-map circle")) > 0
  tab.click("Chair block 1")
  tab.click("Remove Chair block 1")
  expect tab.count(css("#spots button, .spot-pin, .spot-map circle")) == 0
  wait(1s)
  expect read_text(tab, "#spot-1 strong") == "2 seats"
}

test "moving the interpreter keeps the suggestions, and a pin on the plan moves them" {
  tab = open_with(three_chairs())
  wait(1s)
  enter(tab, "From left wall", "1")
  expect tab.count(css("#spots button")) == 3
  pin = css(".spot-pin", text: "2")
  drawn_at = tab.attribute(pin, "transform")
  tab.click(pin)
  expect tab.attribute(css("#plan .interpreter"), "transform") == drawn_at
  tab.click("Dot the good places")
  expect tab.count(css(".spot-pin, .spot-map circle")) == 0
}

test "the page says so if there's nowhere good to stand" {
  tab = open_with(bare_room())
  wait(1s)
  expect read_text(tab, "#spots")
    == "None of the spots tried gives a recommended seat. They’re 25 cm apart, within 5 m of the lectern."
}

// The gap between the windows is only just wide enough, and no place on the grid is in front of it.
test "the page doesn't say that there's nowhere to stand when it has only tried a grid" {
  windows = [(0, 385), (570, 430)].map(((start, width)) => {
    RoomWindow { span: Span { wall: :front, start, width } }
  })

  tab = open_with(Room { ..room_with_chairs([(500, 500)]), interpreter: at(480, 45), windows })
  wait(1s)
  expect read_text(tab, "#tally") == "1 of 1 seat recommended"
  expect read_text(tab, "#spots")
    == "None of the spots tried gives a recommended seat. They’re 25 cm apart, within 5 m of the lectern."
}

test "a spot that seats the party comes before one with more seats" {
  tab = open_with(with_parties(the_hall(), [(5, 0)], 2))
  wait(1s)
  expect read_text(tab, "#outcome, #reserved li") == "5 short: 2 of 7 seats reserved|A4|A5"
  expect read_text(tab, "#spot-1 > *") == "9 seats|no shortfall|4.75 m from left|0.50 m from front"
  expect read_text(tab, "#spot-2 :is(b, small)") == "5 short|3.00 m from left|0.75 m from front"
  expect read_text(tab, "#spot-3 :is(b, small)") == "5 short|5.00 m from left|1.50 m from front"
  expect tab.count(css(`.spot-map [cx="450"][cy="50"][opacity="0.40"]`)) == 1
  tab.click("Stand at spot 1")
  expect read_text(tab, "#party-1 li, #reserved li") == "A7|A8|A9|A10|A11|A5|A6"
  tab.click("Parties")
  tab.click("Remove Party 1")
  wait(1s)
  expect read_text(tab, "#spot-1 small") == "4.50 m from left|0.50 m from front"
}

test "the spots follow the number of single seats, and a party's name, with no new search" {
  tab = open_with(with_parties(three_chairs(), [(1, 0)], 2))
  wait(1s)
  enter(tab, "Single seats", "4")
  tab.click("Parties")
  enter(tab, "Name", "Ana")
  expect read_text(tab, "#spots b") == "2 short|2 short|3 short"
}

test "a spot gives its shortfall on a phone too" {
  tab = open_with(Room { ..three_chairs(), requested: 5 })
  tab.resize(360, 800)
  wait(1s)
  expect tab.is_visible(css("#spot-1 b")) and not tab.overflows_horizontally("Stand at spot 1")
}
