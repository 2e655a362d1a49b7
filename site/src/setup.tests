// Entering the measurements.
import test_tabs { BrowserTab, css }
import ./page_helpers { enter, four_chairs, open_with, read_text, saved_room }
import ./rules/room { Block, Limits, People, Pillar, Room, RoomWindow, Screen, Span }
import ./rules/samples { at, bare_room }

with test_tabs

fn fill(tab: BrowserTab, entries: [(Str, Str)]) {
  for (label, text) in entries { enter(tab, label, text) }
}

test "a venue can be entered from its measurements" {
  tab = open_with(bare_room())
  fill(tab, [("Event", " Budget talk "), ("Room width", "12.5"), ("Room depth", "9")])
  fill(tab, [("From left wall", "4.2"), ("From front wall", "1.15"), ("Their height", "180")])
  tab.type("Wall faced by speaker and interpreter", "Left")
  tab.click("A riser is available")
  enter(tab, "Riser height", "30")
  tab.click("Lectern")
  fill(tab, [("From left wall", "3"), ("Speaker’s height", "160"), ("Stage under it", "20")])
  tab.click("Add screen")
  fill(tab, [
    ("From left wall", "5"), ("Width", "3"), ("Above the floor", "1.8"), ("Height", "1.7"),
  ])
  tab.click("Add window")
  tab.type("Wall", "Right")
  fill(tab, [("From front wall", "2"), ("Width", "1.2")])
  tab.click("Bright, with no blind drawn")
  tab.click("Add pillar")
  fill(tab, [("From left wall", "10"), ("From front wall", "4"), ("Thickness", "45")])
  tab.click("Add chairs")
  fill(tab, [
    ("Rows", "3"), ("Chairs in a row", "7"), ("Row to row", "100"), ("Chair to chair", "55"),
  ])
  enter(tab, "Turned right", "-10")
  tab.click("Stagger the rows")
  tab.click("Attendee")
  fill(tab, [("Attendee’s eyes", "110"), ("Others’ heads", "135"), ("Distance", "8")])
  fill(tab, [("Swing to speaker", "20"), ("Swing to screen", "35"), ("Head turn", "50")])
  fill(tab, [("Round interpreter", "70"), ("Round screen", "55")])

  expect saved_room(tab) == Room {
    name: "Budget talk",
    width: 1250,
    depth: 900,
    lectern: at(300, 150),
    stage_height: 20,
    interpreter: at(420, 115),
    facing: :left,
    has_riser: true,
    riser_height: 30,
    screen: Screen {
      span: Span { wall: :front, start: 500, width: 300 },
      bottom: 180,
      height: 170,
    },
    windows: [RoomWindow { span: Span { wall: :right, start: 200, width: 120 }, is_bright: false }],
    pillars: [Pillar { at: at(1000, 400), diameter: 45 }],
    blocks: [
      Block {
        at: at(625, 450),
        rows: 3,
        per_row: 7,
        seat_pitch: 55,
        row_pitch: 100,
        angle: -10,
        is_staggered: true,
      },
    ],
    people: People {
      interpreter_height: 180,
      speaker_height: 160,
      eye_height: 110,
      head_height: 135,
    },
    limits: Limits {
      speaker_swing: 20,
      screen_swing: 35,
      turn: 50,
      distance: 800,
      round_interpreter: 70,
      round_screen: 55,
    },
  }
}

// A label's text ends with its field's unit.
fn field_of(label: Str) -> Text {
  (label.strip_suffix("cm")
    else label.strip_suffix("m")
    else label.strip_suffix("°")
    else label).trim()
}

test "every field takes both ends of the range that it offers, just as they're typed" {
  set_time_limit(120s)
  tab = open_with(Room { ..bare_room(), has_riser: true })
  tab.click(
    each("Room", "Lectern", "Add screen", "Add window", "Add pillar", "Add chairs", "Attendee")
  )
  for label in tab.texts(css(".setup label:has([type=number])")) {
    field = field_of(label)
    for end in ["max", "min"] {
      entry = tab.attribute(field, end) else panic("{field} has no {end}")
      enter(tab, field, entry)
      expect tab.count(css(".setup [role=alert]")) == 0
      expect tab.value(field) == entry
    }
  }
}

// Returns the label, the least and the most of each field for a number that's showing.
fn ranges(tab: BrowserTab) -> List<Text> {
  tab.texts(css(".setup label:has([type=number])")).map(label => {
    field = field_of(label)
    "{field}: {tab.attribute(field, "min") else ""} to {tab.attribute(field, "max") else ""}"
  })
}

// These are written out, so that a change to a type in room.stet can't go unnoticed.
test "each field offers just its own range" {
  tab = open_with(Room { ..bare_room(), has_riser: true })
  expect ranges(tab) == [
    "Room width: 3.00 to 50.00",
    "Room depth: 3.00 to 50.00",
    "From left wall: 0.40 to 9.60",
    "From front wall: 0.40 to 9.60",
    "Their height: 120 to 220",
    "Riser height: 5 to 100",
  ]

  tab.click("Lectern")
  expect ranges(tab)[4..] == ["Speaker’s height: 120 to 220", "Stage under it: 0 to 80"]
  tab.click("Add screen")
  expect ranges(tab)[2..] == [
    "From left wall: 0.00 to 7.60",
    "Width: 0.30 to 10.00",
    "Above the floor: 0.50 to 4.00",
    "Height: 0.50 to 4.00",
  ]

  tab.click("Add pillar")
  expect ranges(tab)[4..] == ["Thickness: 20 to 400"]
  tab.click("Add chairs")
  expect ranges(tab)[4..] == [
    "Rows: 1 to 26",
    "Chairs in a row: 1 to 40",
    "Row to row: 45 to 300",
    "Chair to chair: 45 to 300",
    "Turned right: -180 to 180",
  ]

  tab.click("Attendee")
  expect ranges(tab) == [
    "Attendee’s eyes: 80 to 160",
    "Others’ heads: 80 to 160",
    "Swing to speaker: 5 to 90",
    "Swing to screen: 5 to 90",
    "Head turn: 5 to 90",
    "Distance: 3.00 to 50.00",
    "Round interpreter: 5 to 90",
    "Round screen: 5 to 90",
  ]
}

test "a limit that's just outside its range is turned down" {
  tab = open_with(bare_room())
  tab.click("Attendee")
  enter(tab, "Head turn", each("4", "91"))
  expect tab.is_visible("Enter 5 to 90.") and tab.value("Head turn") == "60"
}

test "a length in the wrong unit is turned down" {
  tab = open_with(four_chairs())
  enter(tab, "Room width", "1200")
  expect tab.is_visible("Enter 3.00 to 50.00.") and saved_room(tab) == four_chairs()
}

test "a lectern that's too near a wall is turned down, and isn't put somewhere else" {
  tab = open_with(four_chairs())
  tab.click("Lectern")
  enter(tab, "From left wall", "0.4")
  expect tab.is_visible("Enter 0.75 to 9.25.") and saved_room(tab) == four_chairs()
}

test "a smaller room keeps its pieces inside, and says which chairs no longer fit" {
  tab = open_with(four_chairs())
  expect tab.count(css("#left-out")) == 0
  enter(tab, "Room depth", "4.5")
  expect read_text(tab, "#left-out") == "3 chairs left off the plan, for lack of room."
  expect read_text(tab, "#plan .chair") == "A3"
}

test "a smaller room keeps its screen and windows on their walls, and its people off them" {
  span = Span { wall: :front, start: 700, width: 200 }
  tab = open_with(Room { ..bare_room(), screen: Screen { span }, windows: [RoomWindow { span }] })
  enter(tab, "Room width", "5")
  room = saved_room(tab)
  expect (room.interpreter, room.lectern) == (at(460, 100), at(425, 150))
  expect room.screen?.span == Span { ..span, start: 300 } and room.windows[0].span.start == 300
}

test "an entry that pushes another measurement aside says so" {
  notice = "Something was moved to keep it inside the walls. Undo puts it back."
  room = Room {
    ..bare_room(),
    windows: [RoomWindow { span: Span { wall: :front, start: 700, width: 200 } }],
    pillars: [Pillar { at: at(200, 800) }],
  }

  (field, harmless, pushy) =
    each(("Room width", "9", "8"), ("Room depth", "8", "7"), ("Width", "3", "4"))
  tab = open_with(room)
  tab.click("Window 1")
  enter(tab, field, harmless)
  expect not tab.is_visible(notice)
  before = saved_room(tab)
  enter(tab, field, pushy)
  expect tab.is_visible(notice)
  tab.click("Undo")
  expect saved_room(tab) == before
}

test "a half-typed entry goes to its own piece when another is opened" {
  tab = open_with(four_chairs())
  tab.type("From left wall", "3")
  tab.click("Lectern")
  expect saved_room(tab) == Room { ..four_chairs(), interpreter: at(300, 100) }
  expect tab.value("From left wall") == "6.00"
}

test "undoing an addition closes its fields, and a removal can be undone" {
  tab = open_with(four_chairs())
  tab.click("Add pillar")
  expect tab.is_visible("Thickness")
  tab.click("Undo")
  expect not tab.is_visible("Thickness")
  tab.click("Chair block 3")
  tab.click("Remove Chair block 3")
  expect read_text(tab, "#tally") == "3 of 3 seats recommended"
  tab.click("Undo")
  expect saved_room(tab) == four_chairs()
}

test "more chairs than a plan can have are refused" {
  tab = open_with(Room {
    ..bare_room(),
    blocks: [Block { at: at(500, 900), rows: 25, per_row: 40 }],
  })

  tab.click("Add chairs")
  expect tab.is_visible("A plan can have up to 1,000 chairs.") and saved_room(tab).blocks.size == 1
}
