// The page as a whole: its headline, undo, two tabs, and screens of each size.
import test_tabs { css, open_tab, role, wait }
import ./page_helpers { enter, four_chairs, open_on_touch_screen, open_with, read_text, saved_room }
import ./rules/examples { Example }

with test_tabs

test "the plan draws each seat where it is, as reserved, recommended or rejected" {
  tab = open_with(four_chairs())
  expect tab.texts(css("#plan .chair.reserved")) == ["A1", "A3"]
  expect tab.texts(css("#plan .chair.recommended")) == ["A4"]
  expect tab.texts(css("#plan .chair.rejected")) == ["A2"]
  expect tab.attribute(css("#plan .chair.recommended"), "transform") == "translate(100 500)"
  expect tab.attribute(css("#plan .interpreter"), "transform") == "translate(500 100)"
}

test "the page reserves the number requested, or states the shortfall" {
  tab = open_with(four_chairs())
  expect read_text(tab, "#outcome") == "2 seats reserved"
  expect read_text(tab, "#tally") == "3 of 4 seats recommended"
  expect read_text(tab, "#reserved li") == "A1|A3"
  enter(tab, "Single seats", "5")
  expect read_text(tab, "#outcome") == "2 short: 3 of 5 seats reserved"
  expect read_text(tab, "#reserved li") == "A1|A3|A4"
}

test "a request that makes no sense is turned down" {
  tab = open_with(four_chairs())
  enter(tab, "Single seats", "-1")
  expect tab.is_visible("Enter 0 to 1000.") and tab.value("Single seats") == "2"
  enter(tab, "Single seats", each("", "2.5"))
  expect saved_room(tab) == four_chairs()
  enter(tab, "Single seats", "1")
  expect not tab.is_visible("Enter 0 to 1000.") and read_text(tab, "#reserved li") == "A3"
}

test "a change can be undone and redone, and outlasts a reload" {
  tab = open_with(four_chairs())
  expect tab.is_disabled("Undo")
  enter(tab, "Single seats", "3")
  tab.click("Undo")
  expect read_text(tab, "#outcome") == "2 seats reserved"
  tab.click("Redo")
  tab.reload()
  expect read_text(tab, "#outcome") == "3 seats reserved"
}

test "two tabs share the room, and neither undoes the other's work" {
  tab = open_with(four_chairs())
  other = open_tab("/")
  enter(tab, "Single seats", "3")
  enter(other, "Single seats", "1")
  expect read_text(tab, "#outcome") == "1 seat reserved" and tab.is_disabled("Undo")
}

test "the page fits a phone and a tablet" {
  tab = open_tab("/")
  tab.resize(each(360, 820), 800)
  for button in ["Floor plan", "Every seat", "Help", "Close", "Print plan"] {
    tab.click(button)
    expect not tab.overflows_horizontally(css("html"))
  }
}

test "all of the help shows at any width" {
  tab = open_with(four_chairs())
  tab.resize(each(360, 820, 1400), 800)
  tab.click("Help")
  expect tab.is_visible(css("dialog p")) and tab.has_text(css("dialog p"), "10 cm taller")
}

test "nothing that's clicked or typed at random breaks the page" {
  set_time_limit(3m)
  open_with(four_chairs()).run_random_steps(80)
}

test "a field's problem moves nothing, so the click that left the field still lands" {
  tab = open_with(four_chairs())
  tab.type("Single seats", "9000")
  before = tab.bounding_box("Show seat A3")
  tab.click("Show seat A3")
  expect tab.is_visible("Enter 0 to 1000.") and read_text(tab, "#seat h2") == "Seat A3"
  expect tab.bounding_box("Show seat A3") == before
}

test "on a tablet, the spots can be read in full, and a tap on its words opens the table" {
  (width, height) = each((810, 1080), (820, 1180), (834, 1194), (844, 390))
  tab = open_on_touch_screen(Example.town_hall.room(), width, height)
  wait(1s)
  for number in 1..=3 {
    expect not tab.overflows_horizontally("Stand at spot {number}")
  }

  expect not tab.bounding_box(css(".hint")).overlaps(tab.bounding_box("Every seat"))
  tab.tap("Every seat")
  expect tab.is_visible("Look from A1")
}
