// What the page tests share.
import json
import test_tabs { BrowserTab, css, open_blank_tab, open_tab }
import ./rules/room { Room }
import ./rules/samples { at, meeting, room_with_chairs }

// A2 is right behind A3, so it's the only seat that's rejected. The interpreter is at (500, 100).
pub fn four_chairs() -> Room {
  Room { ..room_with_chairs([(650, 500), (500, 500), (500, 400), (100, 500)]), requested: 2 }
}

// A2 sees over the head in A1, with little to spare.
pub fn one_behind_another() -> Room {
  room = meeting(at(620, 150), at(500, 150), [(500, 500), (500, 650)])
  Room { ..room, has_riser: true, riser_height: 80 }
}

pub fn open_with(room: Room) -> BrowserTab {
  tab = open_tab("/")
  tab.store(:unsent, "room", json.encode(room))
  tab.reload()
  tab
}

pub fn open_on_touch_screen(room: Room, width: Int, height: Int) -> BrowserTab {
  tab = open_blank_tab()
  tab.add_touch_screen()
  tab.resize(width, height)
  tab.visit("/")
  tab.store(:unsent, "room", json.encode(room))
  tab.reload()
  tab
}

pub fn saved_room(tab: BrowserTab) -> Room {
  json.decode<Room>(tab.stored(:unsent, "room") else panic("nothing is saved"))
}

pub fn enter(tab: BrowserTab, label: Str, text: Str) {
  tab.type(label, text)
  tab.press("enter")
}

pub fn click_seat(tab: BrowserTab, name: Str) { tab.click(css("#plan [data-seat={name}]")) }

// Shows a seat on the card, and turns one of its switches on or off.
pub fn toggle(tab: BrowserTab, switch: Str, seat: Str) {
  click_seat(tab, seat)
  tab.click(switch)
}

// Gives the Open button a file with this text in it.
pub fn choose_file(tab: BrowserTab, text: Str) {
  tab.add_file("room.json", "application/json", text.bytes)
  tab.type(css("input[type=file]"), "room.json")
}

// Presses the mouse at the first place on the plan, and takes it through the rest.
pub fn start_drag(tab: BrowserTab, path: [(Int, Int)]) {
  for index, (x, y) in path {
    tab.point_at(css("#plan"), F64(x), F64(y))
    if index == 0 { tab.pointer_down() }
  }
}

// The same, and then lets go.
pub fn drag(tab: BrowserTab, path: [(Int, Int)]) {
  start_drag(tab, path)
  tab.pointer_up()
}

// Returns the text of each element that a selector matches, with bars between them.
pub fn read_text(tab: BrowserTab, selector: Str) -> Text { tab.texts(css(selector)).join("|") }
