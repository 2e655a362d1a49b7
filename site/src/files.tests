// Saving a room and opening it again, from a file or from the browser's storage.
import json
import test_tabs { TabStorageArea, css, open_tab, wait }
import ./page_helpers { choose_file, enter, four_chairs, open_with, read_text, saved_room }
import ./rules/examples { Example }
import ./rules/room { Block, Room }
import ./rules/samples { at }

with test_tabs

test "a saved file opens as the same room" {
  room = Room { ..four_chairs(), name: "Budget talk" }
  tab = open_with(room)
  tab.click("Save")
  file = tab.downloads()[0]
  expect file.name == "Budget talk.json"
  tab.click("New")
  tab.click("Empty room")
  tab.click("Replace it")
  expect read_text(tab, "#tally") == "0 of 0 seats recommended"
  choose_file(tab, file.text())
  expect saved_room(tab) == room
}

// This is written out, so that a change to the format can't change both sides of a test.
fn saved_earlier() -> Text {
  [
    `{"name":"Staff training, Room 2","width":750,"depth":750,"lectern":{"x":560,"y":130},`,
    `"stage_height":0,"interpreter":{"x":150,"y":125},"has_riser":false,"riser_height":40,`,
    `"screen":{"span":{"wall":"front","start":250,"width":200},"bottom":140,"height":115},`,
    `"windows":[{"span":{"wall":"left","start":80,"width":200},"is_bright":false}],`,
    `"pillars":[{"at":{"x":60,"y":700},"diameter":35}],"blocks":[{"at":{"x":375,"y":400},`,
    `"rows":3,"per_row":7,"seat_pitch":75,"row_pitch":110,"angle":0,"is_staggered":false,`,
    `"removed":[{"row":0,"column":6}]}],"people":{"interpreter_height":168,`,
    `"speaker_height":175,"eye_height":118,"head_height":132},"limits":{"speaker_swing":25,`,
    `"screen_swing":40,"turn":60,"distance":1000},"requested":3}`,
  ].join("")
}

test "a file that was saved earlier still opens" {
  text = saved_earlier()
  tab = open_with(four_chairs())
  choose_file(tab, text)
  tab.click("Replace it")
  expect tab.value("Event") == "Staff training, Room 2" and tab.count(css("#plan .chair")) == 20
  tab.click("Save")

  // It's saved as it was, with the starting values of what it didn't have.
  expect tab.downloads()[0].text()
    == text
      .replace(`"has_riser"`, `"facing":"back","has_riser"`)
      .replace(`"column":6}]`, `"column":6}],"taken":[],"kept":[]`)
      .replace(`"requested":3`, `"requested":3,"parties":[]`)
      .replace(`"distance":1000`, `"distance":1000,"round_interpreter":75,"round_screen":60`)
}

test "a room that's in the browser from earlier faces the back wall, with the starting limits" {
  tab = open_tab("/")
  area: TabStorageArea = each(:unsent, :local)
  tab.store(area, "room", saved_earlier())
  tab.reload()
  expect tab.value("Event") == "Staff training, Room 2" and tab.count(css("#plan .chair")) == 20
  expect tab.value("Wall faced by speaker and interpreter") == "back"
  tab.click("Attendee")
  expect (tab.value("Round interpreter"), tab.value("Round screen")) == ("75", "60")
}

test "a file that isn't a room changes nothing" {
  crowd = Block { at: at(500, 500), rows: 26, per_row: 40 }
  text = each(
    "minutes",
    "[]",
    json.encode(four_chairs()).replace(`"width":1000`, `"width":7`),
    json.encode(Room { ..four_chairs(), blocks: [crowd] }),
  )
  tab = open_with(four_chairs())
  choose_file(tab, text)
  expect tab.is_visible("That file isn’t a room that this page saved.")
  expect tab.count(css("dialog")) == 0
  expect saved_room(tab) == four_chairs()
}

test "each example fits its room, has a spot that meets its request, and can be undone" {
  set_time_limit(120s)
  tab = open_with(four_chairs())
  tab.click("New")
  tab.click(each(Example.town_hall, Example.seminar, Example.ballroom).label)
  tab.click("Replace it")
  wait(1s)
  tab.click("Stand at spot 1")
  expect tab.count(css("#left-out, .outcome.short")) == 0
  tab.click("Undo")
  tab.click("Undo")
  expect saved_room(tab) == four_chairs()
}

test "a damaged save gives the first example, and not a blank page" {
  tab = open_tab("/")
  tab.store(:unsent, "room", "nonsense")
  tab.reload()
  expect tab.value("Event") == Example.town_hall.room().name
}

test "a room that an earlier version saved is still there, and can be changed" {
  tab = open_tab("/")
  tab.store(:local, "room", json.encode(four_chairs()))
  tab.reload()
  expect read_text(tab, "#tally") == "3 of 4 seats recommended"
  enter(tab, "Single seats", "3")
  tab.reload()
  expect read_text(tab, "#outcome") == "3 seats reserved"
  expect saved_room(tab) == Room { ..four_chairs(), requested: 3 }
}

test "the page says when the saved room can't be read, and doesn't destroy it" {
  area: TabStorageArea = each(:unsent, :local)
  text = each("nonsense", json.encode(four_chairs()).replace(`"width":1000`, `"width":7`))
  warning = "The room that was saved in this browser couldn’t be read, so this is a different one."
  tab = open_tab("/")
  expect not tab.is_visible(warning)
  tab.store(area, "room", text)
  tab.reload()
  expect tab.is_visible(warning)
  enter(tab, "Single seats", "3")
  expect not tab.is_visible(warning)
  expect tab.stored_keys(area).any(key => tab.stored(area, key) == text)
}
