// What New and Open do about the room that they replace.
import json
import test_tabs { BrowserTab, css, open_tab }
import ./pages { enter, four_chairs, open_with, saved_room }
import ./rules/examples { Example }
import ./rules/room { Room }

with test_tabs

fn choose_new(tab: BrowserTab, example: Example) {
  tab.click("New")
  tab.click(example.label)
}

fn choose_file(tab: BrowserTab, text: Str) {
  tab.add_file("room.json", "application/json", text.bytes)
  tab.type(css("input[type=file]"), "room.json")
}

fn is_asking(tab: BrowserTab) -> Bool { tab.count(css("dialog")) == 1 }

fn my_venue() -> Room { Room { ..Example.seminar.room(), name: "My venue" } }

// On a first visit, names the seminar room "My venue" and reloads, so that there's nothing to undo.
fn open_my_venue() -> BrowserTab {
  tab = open_tab("/")
  choose_new(tab, :seminar)
  expect not is_asking(tab)
  enter(tab, "Event", "My venue")
  tab.reload()
  tab
}

test "New asks first, and a reload without an answer loses nothing" {
  tab = open_my_venue()
  choose_new(tab, :empty)
  was_asked = is_asking(tab)
  tab.reload()
  expect tab.value("Event") == "My venue" and saved_room(tab) == my_venue()
  expect was_asked
}

type Answer = save | replace | cancel | escape | reload
type Source = new(Example) | example_file(Example) | own_file
type Touch = nothing | name | request | facing | nudge | undo | reload
type Rounds = List<(Touch, Source, Answer)> where 1 <= it.size <= 6

fn touch_up(tab: BrowserTab, touch: Touch) {
  match touch {
    :nothing => {}
    :name => enter(tab, "Event", "My venue")
    :request => enter(tab, "Seats requested", "1")
    :facing => tab.type("Wall faced by speaker and interpreter", "Left")
    :nudge => tab.press_in("Move Lectern", "left")
    :undo => tab.press("ctrl+z")
    :reload => tab.reload()
  }
}

// Returns the room that was chosen.
fn choose(tab: BrowserTab, source: Source) -> Room {
  room = match source {
    :new(example) | :example_file(example) => example.room()
    :own_file => four_chairs()
  }

  if source is :new(example) {
    choose_new(tab, example)
  } else {
    choose_file(tab, json.encode(room))
  }

  room
}

fn give(tab: BrowserTab, answer: Answer) {
  match answer {
    :save => tab.click("Save to a file and go on")
    :replace => tab.click("Replace it")
    :cancel => tab.click("Cancel")
    :escape => tab.press("escape")
    :reload => tab.reload()
  }
}

test "a room that isn't exactly an example is replaced only with the coordinator's consent" (
  first: Example,
  rounds: Rounds,
) {
  set_time_limit(120s)
  tab = open_with(first.room())
  var files = List<Room>()
  for (touch, source, answer) in rounds {
    touch_up(tab, touch)
    before = saved_room(tab)
    is_own = Example.all.all(example => example.room() != before)
    chosen = choose(tab, source)
    expect is_asking(tab) == is_own
    if is_own {
      expect saved_room(tab) == before
      give(tab, answer)
      if answer == :save { files.push(before) }
    }

    is_replaced = not is_own or answer is :save | :replace
    expect not is_asking(tab) and saved_room(tab) == if is_replaced { chosen } else { before }
    expect tab.downloads().map(file => json.decode<Room>(file.text())) == files
  }
}
