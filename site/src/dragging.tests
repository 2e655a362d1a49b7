// Moving the pieces on the plan, by pointer or by keyboard.
import json
import test_tabs { BrowserTab, css, open_tab, role }
import ./page_helpers { drag, four_chairs, open_with, read_text, saved_room, start_drag }
import ./rules/editing { Piece }
import ./rules/room { Pillar, Room, RoomWindow, Screen, Span }
import ./rules/samples { at }

with test_tabs

fn interpreter_drawn_at(tab: BrowserTab) -> Text? {
  tab.attribute(css("#plan .interpreter"), "transform")
}

test "the seats follow a drag as it goes, and the whole drag is one step to undo" {
  tab = open_with(four_chairs())
  start_drag(tab, [(510, 110), (460, 160), (110, 110)])
  expect read_text(tab, "#tally") == "0 of 4 seats recommended"
  tab.pointer_up()
  expect saved_room(tab).interpreter == at(100, 100)
  tab.press("ctrl+z")
  expect saved_room(tab) == four_chairs() and tab.is_disabled("Undo")
}

test "a piece stays under the pointer when the plan is zoomed in" {
  tab = open_with(Room { ..four_chairs(), pillars: [Pillar { at: at(400, 600) }] })
  tab.click("Zoom in")
  test_tabs.wait(1s)
  drag(tab, [(400, 600), (600, 620)])
  expect saved_room(tab).pillars[0].at == at(600, 620)
}

test "Escape abandons a drag, however the pointer goes on" {
  tab = open_with(four_chairs())
  start_drag(tab, [(500, 100), (300, 200)])
  expect interpreter_drawn_at(tab) == "translate(300 200)"
  tab.press("escape")
  tab.point_at(css("#plan"), 200.0, 200.0)
  tab.pointer_up()
  expect interpreter_drawn_at(tab) == "translate(500 100)" and saved_room(tab) == four_chairs()
}

test "a finger drags a piece, and a touch that's interrupted leaves it where it was" {
  tab = open_with(four_chairs())
  tab.finger_down(css("#plan"), 500.0, 100.0)
  tab.finger_move(css("#plan"), 300.0, 250.0)
  expect interpreter_drawn_at(tab) == "translate(300 250)"
  tab.cancel_touch()
  expect interpreter_drawn_at(tab) == "translate(500 100)" and saved_room(tab) == four_chairs()
}

test "a drop doesn't erase what another tab did during the drag" {
  tab = open_with(four_chairs())
  start_drag(tab, [(500, 100), (300, 200)])
  tab.store(:unsent, "room", json.encode(Room { ..four_chairs(), requested: 9 }))
  tab.pointer_up()
  expect saved_room(tab).requested == 9
}

test "dragging a chair moves its block, and a click moves nothing" {
  tab = open_with(Room { ..four_chairs(), interpreter: at(502, 101) })
  drag(tab, [(502, 101), (503, 101)])
  expect tab.is_disabled("Undo")
  drag(tab, [(100, 500), (200, 700)])
  expect saved_room(tab).blocks[3].at == at(200, 700)
}

test "the keys move a piece, and remove any but the interpreter and the lectern" {
  tab = open_with(Room { ..four_chairs(), pillars: [Pillar { at: at(400, 600) }] })
  tab.press_in("Move Interpreter", "left")
  tab.press("shift+down")
  tab.press("delete")
  expect saved_room(tab).interpreter == at(495, 150)
  tab.press_in("Move Pillar 1", "delete")
  expect saved_room(tab).pillars == []
}

// The chair is left out once it's in the wall, and the pointer's events stop going to it.
test "a drag ends when the button is let go, even if the chair that was held has gone" {
  tab = open_with(four_chairs())
  drag(tab, [(100, 500), (10, 500), (-300, 500)])
  tab.point_at(css("#plan"), 300.0, 800.0)
  expect saved_room(tab).blocks[3].at.x <= 10
  expect read_text(tab, "#left-out") == "1 chair left off the plan, for lack of room."
}

test "a block goes where it's dropped, even if the chair that was held has gone on the way" {
  tab = open_with(four_chairs())
  drag(tab, [(100, 500), (10, 500), (-300, 700)])
  expect saved_room(tab).blocks[3].at == at(0, 700)
}

// A tablet's number pad may have no Enter, so touching the next piece is how an entry ends.
test "a measurement that's just been typed is kept when a finger picks another piece" {
  tab = open_with(Room { ..four_chairs(), pillars: [Pillar { at: at(400, 600) }] })
  tab.type("Their height", "150")
  tab.finger_down(css("#plan"), 400.0, 600.0)
  tab.finger_up()
  expect tab.is_visible("Thickness") and saved_room(tab).people.interpreter_height == 150
}

test "a finger that picks a piece takes the focus from a switch that's about to close" {
  tab = open_with(Room { ..four_chairs(), pillars: [Pillar { at: at(400, 600) }] })
  tab.click("A riser is available")
  tab.finger_down(css("#plan"), 400.0, 600.0)
  tab.finger_up()
  expect tab.is_focused("Move Pillar 1")
}

test "a drag that starts in the middle of an entry keeps the entry, and moves its piece" {
  set_time_limit(120s)
  span = Span { wall: :front, start: 700, width: 200 }
  room = Room {
    ..four_chairs(),
    screen: Screen { span },
    windows: [RoomWindow { span: Span { ..span, start: 100 } }],
    pillars: [Pillar { at: at(400, 600) }],
  }

  (field, is_finger) = (each("Their height", "Single seats"), each(false, true))
  tab = open_with(room)
  pieces: List<Piece> = [:lectern, :screen, :window(0), :pillar(0), :interpreter]
  for number, piece in pieces {
    if not tab.is_visible("Their height") { tab.click(role(:button, "Interpreter")) }
    tab.type(field, "{150 + number}")
    from = editing.position(room, piece)
    if is_finger {
      (x, y) = (F64(from.x), F64(from.y))
      tab.finger_down(css("#plan"), x, y)
      tab.finger_move(css("#plan"), x + 100.0, y)
      tab.finger_up()
    } else {
      drag(tab, [(from.x, from.y), (from.x + 100, from.y)])
    }

    after = saved_room(tab)
    entered: Int = if field == "Their height" {
      after.people.interpreter_height
    } else {
      after.requested
    }

    expect entered == 150 + number
    expect editing.position(after, piece) == at(from.x + 100, from.y)
  }
}

// The next piece of the same kind takes the removed one's number, and so has the focus.
test "holding a key down removes only the piece that was picked" {
  window = RoomWindow { span: Span { wall: :left, start: 100, width: 100 } }
  room = Room {
    ..four_chairs(),
    windows: [window, window, window],
    pillars: [200, 300, 400].map(x => Pillar { at: at(x, 600) }),
  }

  tab = open_with(room)
  tab.focus(each("Move Pillar 1", "Move Window 1", "Move Chair block 1"))
  key = each("delete", "backspace")
  tab.key_down(key)
  for _ in 0..3 { tab.key_repeat(key) }
  tab.key_up(key)
  expect editing.pieces(saved_room(tab)).size == editing.pieces(room).size - 1
}
