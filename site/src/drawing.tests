// Reads the drawings back, and compares them with the measurements.
import test_tabs { BrowserTab, css, wait }
import ./page_helpers { enter, four_chairs, open_with, saved_room }
import ./rules/room { Block, Pillar, Room, RoomWindow, Screen, Span, Wall }
import ./rules/samples { at, room_with_chairs, the_arena, the_hall }

with test_tabs

// Returns whether an element's middle is drawn within 3 cm of a place in a room that's 10 m wide.
fn is_drawn_at(tab: BrowserTab, selector: Str, x: F64, y: F64) -> Bool {
  (floor, shape) =
    (tab.bounding_box(css("#plan .floor")), tab.bounding_box(css("#plan {selector}")))
  scale = 1000.0 / floor.width
  ((shape.x + shape.width / 2.0 - floor.x) * scale).is_near(x, 3.0)
    and ((shape.y + shape.height / 2.0 - floor.y) * scale).is_near(y, 3.0)
}

test "a screen is drawn just inside its wall, and a window in it" {
  (wall, screen_at, window_at) = each(
    (Wall.front, (200.0, 9.0), (650.0, -5.0)),
    (Wall.back, (200.0, 791.0), (650.0, 805.0)),
    (Wall.left, (9.0, 200.0), (-5.0, 650.0)),
    (Wall.right, (991.0, 200.0), (1005.0, 650.0)),
  )

  screen = Screen { span: Span { wall, start: 100, width: 200 } }
  windows = [RoomWindow { span: Span { wall, start: 600, width: 100 } }]
  tab = open_with(Room { ..four_chairs(), depth: 800, screen, windows })
  expect is_drawn_at(tab, ".screen .pane", screen_at.0, screen_at.1)
  expect is_drawn_at(tab, ".window .pane", window_at.0, window_at.1)
}

test "a pillar, the speaker and a turned chair are drawn where they stand" {
  blocks = [Block { at: at(200, 600), rows: 1, per_row: 1, angle: 90 }]
  tab = open_with(Room { ..four_chairs(), blocks, pillars: [Pillar { at: at(800, 300) }] })
  expect is_drawn_at(tab, ".pillar circle", 800.0, 300.0)
  expect is_drawn_at(tab, ".lectern .head", 600.0, 100.0)
  expect is_drawn_at(tab, ".backrest", 175.0, 600.0)
}

test "the interpreter and the speaker are drawn facing the chosen wall" {
  (facing, x, y) = each(
    (Wall.back, 0.0, 1.0),
    (Wall.front, 0.0, -1.0),
    (Wall.left, -1.0, 0.0),
    (Wall.right, 1.0, 0.0),
  )
  tab = open_with(Room { ..four_chairs(), facing, interpreter: at(300, 200) })
  expect is_drawn_at(tab, ".interpreter .facing", 300.0 + 45.0 * x, 200.0 + 45.0 * y)
  expect is_drawn_at(tab, ".lectern .shoulders", 600.0 - 50.0 * x, 150.0 - 50.0 * y)
  expect is_drawn_at(tab, ".lectern .grip", 600.0 - 25.0 * x, 150.0 - 25.0 * y)
}

test "each suggested spot has its dot on the floor" {
  tab = open_with(four_chairs())
  wait(1s)
  tab.click("Stand at spot 1")
  spot = saved_room(tab).interpreter
  expect tab.count(
    css(`.spot-map [cx="` + "{spot.x}" + `"][cy="` + "{spot.y}" + `"][opacity="0.40"]`)
  ) == 1
}

// An interpreter of 168 cm on a 40 cm riser has their waist at 140 cm, and their crown at 208.
test "the picture from a seat frames the signing space, and lights only the bright windows" {
  span = Span { wall: :front, start: 300, width: 100 }
  windows = [RoomWindow { span }, RoomWindow { span }, RoomWindow { span, is_bright: false }]
  tab = open_with(Room { ..room_with_chairs([(500, 500)]), has_riser: true, windows })
  expect ["y", "height", "width"].map(
    name => tab.attribute(css("#view .signing-space"), name) else ""
  ) == ["-212", "72", "80"]
  expect tab.count(css("#view .window.bright")) == 2
}

test "the picture from a seat has the head of an interpreter who's on a high riser" {
  tab = open_with(Room { ..room_with_chairs([(500, 400)]), has_riser: true, riser_height: 80 })
  expect tab.bounding_box(css("#view .interpreter .head")).y >= tab.bounding_box(css("#view")).y
}

test "an interpreter who's put on a chair is told that there's no room" {
  tab = open_with(four_chairs())
  expect tab.count(css(".reserve .alert")) == 0
  enter(tab, "From front wall", "4")
  expect tab.has_text(css(".reserve .alert"), "no room to sign")
  expect tab.is_visible("The interpreter has no room to stand and sign there.")
}

fn expect_apart(tab: BrowserTab, selectors: [Str]) {
  boxes = selectors.map(selector => tab.bounding_box(css(selector)))
  for index, a in boxes {
    for b in boxes[..index] {
      expect a.x + a.width <= b.x
        or b.x + b.width <= a.x
        or a.y + a.height <= b.y
        or b.y + b.height <= a.y
    }
  }
}

test "the labels and the pins are drawn clear of each other and of the interpreter" {
  set_time_limit(3m)
  tab = open_with(each(Room { ..the_hall(), interpreter: at(300, 75) }, the_arena()))
  wait(1s)
  pins = [1, 2, 3].map(number => "#plan :nth-child({number} of .spot-pin) circle")
  expect_apart(tab, [
    "#plan .lectern .tag",
    "#plan .interpreter .tag",
    "#plan .signing-space",
    pins[0],
    pins[1],
    pins[2],
  ])
  expect tab.texts(css(".spot-pin")) == ["1", "2", "3"]

  // A pin that has had to move still leads to its spot.
  (x, y) = (
    tab.attribute(css(":nth-child(1 of .leader) line"), "x2") else "",
    tab.attribute(css(":nth-child(1 of .leader) line"), "y2") else "",
  )
  tab.click(css(".spot-pin[transform='translate({x} {y})']"))
  spot = saved_room(tab).interpreter
  expect tab.count(css(".leader [cx='{spot.x}'][cy='{spot.y}']")) == 1
  expect tab.count(css("#spots [aria-pressed=true]")) == 1
  tab.click("Print plan")
  expect_apart(tab, ["#sheet .lectern .tag", "#sheet .interpreter .tag"])
}
