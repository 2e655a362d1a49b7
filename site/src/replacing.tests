// What New and Open do about the room that they replace.
import test_tabs { BrowserTab, css, open_tab }
import ./pages { enter, saved_room }
import ./rules/examples { Example }
import ./rules/room { Room }

with test_tabs

fn choose_new(tab: BrowserTab, example: Example) {
  tab.click("New")
  tab.click(example.label)
}

fn is_asking(tab: BrowserTab) -> Bool { tab.count(css("dialog")) == 1 }

fn my_venue() -> Room { Room { ..Example.seminar.room(), name: "My venue" } }

// On a first visit, names the seminar room "My venue" and reloads, so that there's nothing to undo.
fn open_my_venue() -> BrowserTab {
  tab = open_tab("/")
  choose_new(tab, :seminar)
  expect not is_asking(tab)
  enter(tab, "Event", "My venue")
  tab.reload()
  tab
}

test "New asks first, and a reload without an answer loses nothing" {
  tab = open_my_venue()
  choose_new(tab, :empty)
  was_asked = is_asking(tab)
  tab.reload()
  expect tab.value("Event") == "My venue" and saved_room(tab) == my_venue()
  expect was_asked
}
