// Windows and the screen, which are cut to fit the wall that they end up on.
import test_tabs { BrowserTab, css }
import ./pages { open_with, read_text, saved_room }
import ./rules/examples { Example }
import ./rules/room { Block, Room, RoomWindow, Span }
import ./rules/samples { at }

with test_tabs

const long_span = Span { wall: :front, start: 50, width: 1300 }

// Every seat has the window behind the interpreter.
fn long_room() -> Room {
  Room {
    ..Example.empty.room(),
    width: 1400,
    depth: 700,
    interpreter: at(250, 100),
    lectern: at(125, 150),
    requested: 2,
    blocks: [Block { at: at(250, 350), rows: 4, per_row: 6 }],
    windows: [RoomWindow { span: long_span }],
  }
}

// Takes hold at the first place, and lets go at the last.
fn drag_along(tab: BrowserTab, path: [(Int, Int)]) {
  for index, (x, y) in path {
    tab.point_at(css("#plan"), F64(x), F64(y))
    if index == 0 { tab.pointer_down() }
  }

  tab.pointer_up()
}

fn says_cut(tab: BrowserTab, name: Str) -> Bool {
  tab.is_visible("{name} was cut to fit its wall, and is now 7.00 m wide. Undo puts it back.")
}

test "a window that's dragged to a shorter wall and back is unchanged" {
  tab = open_with(long_room())
  drag_along(tab, [(700, 0), (1400, 350), (700, 0)])
  expect saved_room(tab) == long_room() and tab.is_disabled("Undo")
  expect read_text(tab, "#tally") == "0 of 24 seats recommended" and not says_cut(tab, "Window 1")
}

test "a window that's dropped on a shorter wall is cut to fit, and the page says so" {
  tab = open_with(long_room())
  drag_along(tab, [(700, 0), (1400, 350)])
  expect saved_room(tab).windows[0].span == Span { wall: :right, start: 0, width: 700 }
  expect says_cut(tab, "Window 1")
  tab.click("Undo")
  expect saved_room(tab) == long_room()
}
