// What New and Open do about the room that they replace.
import json
import test_tabs { BrowserTab, css, open_tab }
import ./page_helpers { choose_file, enter, four_chairs, open_with, saved_room }
import ./rules/examples { Example }
import ./rules/room { Room }

with test_tabs

fn choose_new(tab: BrowserTab, example: Example) {
  tab.click("New")
  tab.click(example.label)
}

fn is_asking(tab: BrowserTab) -> Bool { tab.count(css("dialog")) == 1 }

fn my_venue() -> Room { Room { ..Example.seminar.room(), name: "My venue" } }

// On a first visit, names the seminar room "My venue" and reloads, so that there's nothing to undo.
fn open_my_venue() -> BrowserTab {
  tab = open_tab("/")
  choose_new(tab, :seminar)
  expect not is_asking(tab)
  enter(tab, "Event", "My venue")
  tab.reload()
  tab
}

test "New asks first, and a reload without an answer loses nothing" {
  tab = open_my_venue()
  choose_new(tab, :empty)
  was_asked = is_asking(tab)
  tab.reload()
  expect tab.value("Event") == "My venue" and saved_room(tab) == my_venue()
  expect was_asked
}

test "cancelling keeps the room, and saving gives a file that opens as it" {
  tab = open_my_venue()
  choose_new(tab, :empty)
  expect tab.is_visible("Replace “My venue”?")
  tab.click("Cancel")
  expect tab.value("Event") == "My venue" and tab.is_disabled("Undo")
  tab.reload()
  expect tab.value("Event") == "My venue"
  choose_new(tab, :empty)
  tab.click("Save to a file and go on")
  expect saved_room(tab) == Example.empty.room()
  tab.reload()
  choose_file(tab, tab.downloads()[0].text())
  expect tab.value("Event") == "My venue" and saved_room(tab) == my_venue()
}

test "Open asks in the same way each time, and Undo still brings the room back" {
  tab = open_my_venue()
  choose_file(tab, json.encode(four_chairs()))
  tab.click("Cancel")
  choose_file(tab, json.encode(four_chairs()))
  tab.click(each("Replace it", "Save to a file and go on"))
  expect saved_room(tab) == four_chairs()
  tab.click("Undo")
  expect saved_room(tab) == my_venue()
}

test "the page's shortcuts change nothing behind the question" {
  tab = open_my_venue()
  enter(tab, "Single seats", "9")
  choose_new(tab, :empty)
  tab.press("ctrl+z")
  tab.press("escape")
  expect not is_asking(tab) and saved_room(tab).requested == 9
  expect tab.is_visible("Their height")
}

test "what another tab does during the question is in the file that's saved" {
  tab = open_my_venue()
  other = open_tab("/")
  choose_new(tab, :empty)
  enter(other, "Event", "Our venue")
  expect tab.is_visible("Replace “Our venue”?")
  tab.click("Save to a file and go on")
  expect json.decode<Room>(tab.downloads()[0].text()) == Room { ..my_venue(), name: "Our venue" }
}

test "the question fits a phone, however long the event's name is" {
  tab = open_with(Room { ..four_chairs(), name: "W".repeat(120) })
  tab.resize(360, 800)
  choose_new(tab, :empty)
  expect not tab.overflows_horizontally(css("dialog")) and tab.is_visible(css("dialog p"))
}

test "the question isn't printed with the plan" {
  tab = open_my_venue()
  choose_new(tab, :empty)
  tab.set_printing(true)
  expect tab.is_visible(css("#sheet")) and not tab.is_visible("Replace it")
  tab.set_printing(false)
  expect tab.is_visible("Replace it")
}

test "no example is asked about, until it's changed" {
  tab = open_tab("/")
  for example in Example.all {
    choose_new(tab, example)
    expect not is_asking(tab) and saved_room(tab) == example.room()
  }

  tab.press_in("Move Lectern", "left")
  choose_new(tab, :empty)
  expect is_asking(tab)
}

// The larger examples take too long to draw this many times.
type Small = Example where it is :empty | :seminar
type Answer = save | replace | cancel | escape | reload
type Source = new(Small) | example_file(Small) | own_file
type Touch = nothing | name | request | facing | nudge | undo | reload
type Rounds = List<(Touch, Source, Answer)> where 1 <= it.size <= 3

fn touch_up(tab: BrowserTab, touch: Touch) {
  match touch {
    :nothing => {}
    :name => enter(tab, "Event", "My venue")
    :request => enter(tab, "Single seats", "1")
    :facing => tab.type("Wall faced by speaker and interpreter", "Left")
    :nudge => tab.press_in("Move Lectern", "left")
    :undo => if not tab.is_disabled("Undo") { tab.click("Undo") }
    :reload => tab.reload()
  }
}

// Returns the room that was chosen.
fn choose(tab: BrowserTab, source: Source) -> Room {
  room = match source {
    :new(example) | :example_file(example) => example.room()
    :own_file => four_chairs()
  }

  if source is :new(example) {
    choose_new(tab, example)
  } else {
    choose_file(tab, json.encode(room))
  }

  room
}

fn give(tab: BrowserTab, answer: Answer) {
  match answer {
    :save => tab.click("Save to a file and go on")
    :replace => tab.click("Replace it")
    :cancel => tab.click("Cancel")
    :escape => tab.press("escape")
    :reload => tab.reload()
  }
}

test "a room that isn't exactly an example is replaced only with the coordinator's consent" (
  first: Small,
  rounds: Rounds,
) {
  set_time_limit(120s)
  tab = open_with(first.room())
  var files = List<Room>()
  for (touch, source, answer) in rounds {
    touch_up(tab, touch)
    before = saved_room(tab)
    is_own = Example.all.all(example => example.room() != before)
    chosen = choose(tab, source)
    expect is_asking(tab) == is_own
    if is_own {
      expect saved_room(tab) == before
      give(tab, answer)
      if answer == :save { files.push(before) }
    }

    is_replaced = not is_own or answer is :save | :replace
    expect not is_asking(tab) and saved_room(tab) == if is_replaced { chosen } else { before }
    expect tab.downloads().map(file => json.decode<Room>(file.text())) == files
  }
}
