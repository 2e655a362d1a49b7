// Windows and the screen, which are cut to fit the wall that they end up on.
import random
import test_tabs { BrowserTab, css }
import ./page_helpers { drag, enter, open_with, read_text, saved_room }
import ./rules/editing { Piece }
import ./rules/examples { Example }
import ./rules/room { Block, Pillar, Room, RoomWindow, Screen, Span }
import ./rules/samples { at }

with test_tabs

const long_span = Span { wall: :front, start: 50, width: 1300 }

// Every seat has the window behind the interpreter.
fn long_room() -> Room {
  Room {
    ..Example.empty.room(),
    width: 1400,
    depth: 700,
    interpreter: at(250, 100),
    lectern: at(125, 150),
    requested: 2,
    blocks: [Block { at: at(250, 350), rows: 4, per_row: 6 }],
    windows: [RoomWindow { span: long_span }],
  }
}

fn says_cut(tab: BrowserTab, name: Str) -> Bool {
  tab.is_visible("{name} was cut to fit its wall, and is now 7.00 m wide. Undo puts it back.")
}

test "a window that's dragged to a shorter wall and back is unchanged" {
  tab = open_with(long_room())
  drag(tab, [(700, 0), (1400, 350), (700, 0)])
  expect saved_room(tab) == long_room() and tab.is_disabled("Undo")
  expect read_text(tab, "#tally") == "0 of 24 seats recommended" and not says_cut(tab, "Window 1")
}

test "a window that's dropped on a shorter wall is cut to fit, and the page says so" {
  tab = open_with(long_room())
  drag(tab, [(700, 0), (1400, 350)])
  expect saved_room(tab).windows[0].span == Span { wall: :right, start: 0, width: 700 }
  expect says_cut(tab, "Window 1")
  tab.click("Undo")
  expect saved_room(tab) == long_room()
}

// Nothing that's dragged here starts on the grid that drags snap to.
fn furnished_room() -> Room {
  Room {
    ..long_room(),
    interpreter: at(252, 101),
    windows: [RoomWindow { span: Span { ..long_span, start: 52 } }],
    screen: Screen { span: Span { wall: :back, start: 302, width: 900 } },
    pillars: [Pillar { at: at(902, 301) }],
    blocks: [Block { at: at(252, 351), rows: 1, per_row: 3 }],
  }
}

test "a drag goes by where it ends, and the page says if that cuts the piece" {
  set_time_limit(3m)
  piece: Piece = each(Piece.pillar(0), :block(0), :interpreter, :window(0), :screen)
  room = furnished_room()
  start = editing.position(room, piece)
  from: (Int, Int) = (start.x, start.y)
  var dice = random.new(u64(start.x + start.y))
  tab = open_with(room)

  // It ends where it began, on a long wall, on the floor, in a corner, outside and on a short wall.
  ends: List<(Int, Int)> = [from, (350, 700), (1050, 200), (0, 0), (1750, 100), (0, 350)]
  for to in ends {
    var path: List<(Int, Int)> = [from, (1400, 350)]
    for _ in 0..dice.below(4) { path.push((dice.below(1800) - 200, dice.below(1100) - 200)) }
    path.push(to)
    drag(tab, path)
    dropped = saved_room(tab)

    (window, screen) = (dropped.windows[0].span, dropped.screen?.span else panic("it has gone"))
    expect window.width == if window.wall.runs_across() { 1300 } else { 700 }
    expect screen.width == if screen.wall.runs_across() { 900 } else { 700 }
    expect says_cut(tab, "Window 1") == (window.width == 700)
    expect says_cut(tab, "Screen") == (screen.width == 700)

    if dropped != room { tab.click("Undo") }
    drag(tab, [from, to])
    expect saved_room(tab) == dropped
    if dropped != room { tab.click("Undo") }
    tab.reload()
  }
}

test "the page says so when the arrow keys or an entry cause the cut" {
  tab = open_with(long_room())
  tab.click("Window 1")
  match each(0..3) {
    0 => tab.press_in("Wall", "down")
    1 => tab.type("Wall", "Right")
    else => enter(tab, "Room width", "7")
  }

  expect saved_room(tab).windows[0].span.width == 700 and says_cut(tab, "Window 1")
}

test "nothing is said to be cut when it's nudged, made narrower or removed" {
  side = RoomWindow { span: Span { wall: :left, start: 0, width: 700 } }
  tab = open_with(Room { ..long_room(), windows: [RoomWindow { span: long_span }, side] })
  for key in ["shift+down", "shift+left", "shift+left"] { tab.press_in("Move Window 1", key) }
  expect saved_room(tab).windows[0].span == Span { ..long_span, start: 0 }
  enter(tab, "Width", "12")
  tab.click("Remove Window 1")
  expect saved_room(tab).windows == [side] and not tab.has_text(css("body"), "was cut")
}

// Returns the notices that are showing, oldest first.
fn notices(tab: BrowserTab) -> List<Text> {
  tab.texts(css("[data-kind=warning]")).map(text => text.replace(" ×", "")).reversed()
}

test "a narrower room cuts the window and the screen, says so once of each, and is one step" {
  screen = Screen { span: Span { wall: :back, start: 300, width: 900 } }
  room = Room { ..long_room(), screen }
  tab = open_with(room)
  enter(tab, "Room width", "8")
  expect notices(tab) == [
    "Something was moved to keep it inside the walls. Undo puts it back.",
    "Screen was cut to fit its wall, and is now 8.00 m wide. Undo puts it back.",
    "Window 1 was cut to fit its wall, and is now 8.00 m wide. Undo puts it back.",
  ]
  tab.click("Undo")
  expect saved_room(tab) == room
}

test "a drop that cuts a piece says so once, and doesn't say that something was moved" {
  tab = open_with(long_room())
  drag(tab, [(700, 0), (1400, 350)])
  expect notices(tab)
    == ["Window 1 was cut to fit its wall, and is now 7.00 m wide. Undo puts it back."]
}
