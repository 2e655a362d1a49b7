// A press that's made in the middle of an entry, which can change what the page shows.
import test_tabs { BrowserTab, css }
import ./pages { open_with, read_text }
import ./rules/room { Room }
import ./rules/samples { the_hall }

with test_tabs

fn press(tab: BrowserTab, target: Str, is_finger: Bool) {
  if is_finger { tab.tap(target) } else { tab.click(target) }
}

// The card shows A4 only because it's the first that's reserved, and the entry reserves A3.
fn ask_for_four() -> BrowserTab {
  tab = open_with(Room { ..the_hall(), requested: 2 })
  expect read_text(tab, "#seat h2") == "Seat A4"
  tab.type("Single seats", "4")
  tab
}

test "the seat that's kept is the one that the card showed" {
  tab = ask_for_four()
  press(tab, "Keep this seat", each(false, true))
  expect read_text(tab, "#reserved li") == "A3|A4 kept|A5|A6"
  expect read_text(tab, "#plan .chair:has(.padlock)") == "A4"
  expect read_text(tab, "#seat h2") == "Seat A4" and tab.is_checked("Keep this seat")
}

test "the seat that's marked as taken is the one that the card showed" {
  tab = ask_for_four()
  press(tab, "Taken by someone else", each(false, true))
  expect read_text(tab, "#plan .chair.taken") == "A4"
  expect read_text(tab, "#reserved li") == "A3|A5|A6|C7"
}

test "the chair that's taken away is the one that the card showed" {
  tab = ask_for_four()
  press(tab, "Take this chair away", each(false, true))
  expect tab.count(css("#plan [data-seat=A4]")) == 0 and tab.count(css("#plan .chair")) == 59
  expect read_text(tab, "#reserved li") == "A3|A5|A6|B3"
}
