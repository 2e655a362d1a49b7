// What the printout and the signs say.
import test_tabs { css }
import ./page_helpers { four_chairs, one_behind_another, open_with, read_text }
import ./rules/examples { Example }
import ./rules/room { Block, Limits, People, Pillar, Room, RoomWindow, Screen, Span }
import ./rules/samples { at, bare_room }

with test_tabs

test "the printout names, draws and makes a sign for each reserved seat" {
  tab = open_with(Room { ..four_chairs(), name: "Budget talk" })
  tab.click("Print plan")
  expect read_text(tab, "#sheet h2, #sheet .summary > *")
    == "Budget talk|2 seats reserved|A1 and A3"
  expect read_text(tab, "#sheet .chair.reserved") == "A1|A3"
  expect read_text(tab, "#signs b") == "Seat A1|Seat A3"
  tab.click("Add a sign for each seat")
  expect tab.count(css("#signs")) == 0
}

test "the printout states a shortfall" {
  tab = open_with(Room { ..four_chairs(), requested: 4 })
  tab.click("Print plan")
  expect read_text(tab, "#sheet .short strong, #sheet .names")
    == "1 short: 3 of 4 seats reserved|A1, A3 and A4"
  expect tab.has_text(css("#sheet .summary"), "Please don’t make up the number")
}

test "the printout says when the interpreter has no room to sign, whatever is requested" {
  (y, has_room) = each((100, true), (400, false))
  tab = open_with(Room { ..four_chairs(), interpreter: at(500, y), requested: each(0, 2) })
  tab.click("Print plan")
  expect tab.has_text(css("#sheet .summary"), "The interpreter has no room to sign") == not has_room
}

test "the printout names a flagged seat only if it's reserved" {
  (requested, flagged) = each(
    (1, ""),
    (
      2,
      "Flagged: A2. Check with people seated, since a neighbour who leans or is taller could block the view.",
    ),
  )

  tab = open_with(Room { ..one_behind_another(), requested })
  tab.click("Print plan")
  expect tab.count(css("#signs li")) == requested and read_text(tab, "#sheet .flagged") == flagged
}

test "the town hall's printout flags one of its eight seats" {
  tab = open_with(Room { ..Example.town_hall.room(), interpreter: at(450, 75) })
  tab.click("Print plan")
  expect read_text(tab, "#sheet .names") == "A3, A4, A5, A6, A7, A8, B4 and C7"
  expect read_text(tab, "#sheet .flagged").starts_with("Flagged: B4. ")
}

test "the printout says how to set up the room that was checked" {
  span = Span { wall: :right, start: 120, width: 200 }
  tab = open_with(Room {
    ..bare_room(),
    has_riser: true,
    riser_height: 30,
    stage_height: 20,
    facing: :right,
    screen: Screen { span },
    windows: [RoomWindow { span }, RoomWindow { span, is_bright: false }],
    blocks: [Block { at: at(450, 500), rows: 2, per_row: 3, angle: -10, is_staggered: true }],
  })

  tab.click("Print plan")
  expect read_text(tab, "#sheet dt") == "Interpreter|Lectern|Facing|Screen|Blinds|Chairs A1–B3"
  expect tab.texts(css("#sheet dd")) == [
    "5.00 m from the left wall, 1.00 m from the front. The plan takes the interpreter’s feet to be 30 cm above the room’s floor. Check the spot against the stage’s edge.",
    "6.00 m from the left wall, 1.50 m from the front, on a 20 cm stage.",
    "The speaker and the interpreter face the right wall.",
    "On the right wall, starting 1.20 m from the front and 1.50 m above the floor.",
    "Keep window 2 shaded.",
    "6 chairs as drawn, 60 cm from centre to centre, in staggered rows 95 cm apart, turned 10° to the left. The middle of row A is 4.50 m from the left wall, 5.00 m from the front.",
  ]

  expect tab.has_text(
    css(".assumptions"),
    "heads at 132 cm, the attendee’s eyes at 118 cm and an interpreter 168 cm tall",
  )
  expect tab.has_text(
    css(".assumptions"),
    "25° to the speaker, 40° to the screen, a head turn of 60° and 10.00 m",
  )
}

test "the printout asks for no riser, stage or staggering that wasn't counted on" {
  tab = open_with(Room {
    ..bare_room(),
    screen: Screen { span: Span { wall: :front, start: 120, width: 200 } },
    blocks: [
      Block { at: at(300, 500), rows: 2, per_row: 3, row_pitch: 110, seat_pitch: 70, angle: 20 },
      Block { at: at(800, 400), rows: 1, per_row: 1 },
    ],
    people: People { interpreter_height: 181, eye_height: 105, head_height: 140 },
    limits: Limits {
      speaker_swing: 21,
      screen_swing: 33,
      turn: 47,
      distance: 750,
      round_interpreter: 68,
      round_screen: 52,
    },
  })

  tab.click("Print plan")
  expect read_text(tab, "#sheet dt") == "Interpreter|Lectern|Facing|Screen|Chairs A1–B3|Chair A4"
  expect tab.texts(css("#sheet dd")) == [
    "5.00 m from the left wall, 1.00 m from the front, on the floor.",
    "6.00 m from the left wall, 1.50 m from the front.",
    "The speaker and the interpreter face the back wall.",
    "On the front wall, starting 1.20 m from the left wall and 1.50 m above the floor.",
    "6 chairs as drawn, 70 cm from centre to centre, in rows 110 cm apart, turned 20° to the right. The middle of row A is 3.00 m from the left wall, 5.00 m from the front.",
    "1 chair as drawn. The middle of row A is 8.00 m from the left wall, 4.00 m from the front.",
  ]

  expect read_text(tab, ".assumptions").starts_with(
    "Checked for a full room with heads at 140 cm, the attendee’s eyes at 105 cm and an interpreter 181 cm tall. The limits are 21° to the speaker, 33° to the screen, a head turn of 47° and 7.50 m. A seat may be up to 68° from straight in front of the interpreter, and 52° for the screen."
  )
}

test "with a stage, the printout and the spots give the feet's height, and a caution" {
  set_time_limit(120s)
  (has_riser, height) = each((false, "level with"), (true, "60 cm above"))
  caution = "The plan takes the interpreter’s feet to be {height} the room’s floor. Check the spot against the stage’s edge."
  tab = open_with(Room { ..Example.ballroom.room(), has_riser, interpreter: at(850, 75) })
  expect read_text(tab, "#stage-caution") == caution
  tab.click("Print plan")
  expect tab.texts(css("#sheet dd"))[0]
    == "8.50 m from the left wall, 0.75 m from the front. {caution}"
}

test "with no stage, the printout names the riser, and there's no caution" {
  tab = open_with(Example.town_hall.room())
  expect tab.count(css("#stage-caution")) == 0
  tab.click("Print plan")
  expect tab.texts(css("#sheet dd"))[0]
    == "2.70 m from the left wall, 1.50 m from the front, on a 40 cm riser."
}

// The wall leaves out two chairs of each row, and the other four are at 70, 130, 190 and 250 cm.
test "the printout places a row by the chairs that it really has" {
  tab = open_with(Room { ..bare_room(), blocks: [Block { at: at(100, 500), rows: 2, per_row: 6 }] })
  tab.click("Print plan")
  expect read_text(tab, "#sheet dd:last-child")
    .ends_with("The middle of row A is 1.60 m from the left wall, 5.00 m from the front.")
}

test "the printed drawing has every piece in its place" {
  tab = open_with(Room {
    ..four_chairs(),
    screen: Screen { span: Span { wall: :front, start: 700, width: 200 } },
    windows: [RoomWindow { span: Span { wall: :left, start: 300, width: 100 } }],
    pillars: [Pillar { at: at(800, 300) }],
  })

  tab.click("Print plan")
  pieces = [".interpreter", ".pillar", ".screen > g", ".window > g:last-child"]
  expect pieces.map(piece => tab.attribute(css("#sheet {piece}"), "transform") else "") == [
    "translate(500 100)",
    "translate(800 300)",
    "translate(800 0) rotate(0)",
    "translate(0 350) rotate(270)",
  ]
  expect tab.attribute(css("#sheet .lectern .head"), "cx") == "600"
}

test "printing from the browser's menu gives the sheet and nothing else" {
  tab = open_with(four_chairs())
  tab.set_printing(true)
  expect tab.is_visible(css("#sheet"))
    and not tab.is_visible(css("#plan"))
    and not tab.is_visible("Close")
  tab.set_printing(false)
  expect tab.is_visible(css("#plan")) and not tab.is_visible(css("#sheet"))
  tab.click("Print plan")
  tab.set_printing(true)
  tab.set_printing(false)
  expect tab.is_visible("Close")
}
