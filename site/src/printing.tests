import test_tabs { css }
import ./pages { four_chairs, open_with, read_text }
import ./rules/room { Block, Room, RoomWindow, Screen, Span }
import ./rules/samples { at, bare_room }

with test_tabs

test "the printout names, draws and makes a sign for each reserved seat" {
  tab = open_with(Room { ..four_chairs(), name: "Budget talk" })
  tab.click("Print plan")
  expect read_text(tab, "#sheet h2, #sheet .summary > *")
    == "Budget talk|2 seats reserved|A1 and A3"
  expect read_text(tab, "#sheet .chair.reserved") == "A1|A3"
  expect read_text(tab, "#signs b") == "Seat A1|Seat A3"
  tab.click("Add a sign for each seat")
  expect tab.count(css("#signs")) == 0
}

test "the printout states a shortfall" {
  tab = open_with(Room { ..four_chairs(), requested: 4 })
  tab.click("Print plan")
  expect read_text(tab, "#sheet .short strong, #sheet .names")
    == "1 short: 3 of 4 seats reserved|A1, A3 and A4"
}

test "the printout says how to set up the room that was checked" {
  span = Span { wall: :right, start: 120, width: 200 }
  tab = open_with(Room {
    ..bare_room(),
    has_riser: true,
    riser_height: 30,
    stage_height: 20,
    screen: Screen { span },
    windows: [RoomWindow { span }, RoomWindow { span, is_bright: false }],
    blocks: [Block { at: at(450, 500), rows: 2, per_row: 3, angle: -10, is_staggered: true }],
  })

  tab.click("Print plan")
  expect read_text(tab, "#sheet dt") == "Interpreter|Lectern|Screen|Blinds|Chairs A1–B3"
  expect tab.texts(css("#sheet dd")) == [
    "5.00 m from the left wall, 1.00 m from the front, on a 30 cm riser.",
    "6.00 m from the left wall, 1.50 m from the front, on a 20 cm stage.",
    "On the right wall, starting 1.20 m from its front end and 1.50 m above the floor.",
    "Keep window 2 shaded.",
    "6 chairs as drawn, 60 cm from centre to centre, in staggered rows 95 cm apart, turned 10° to the left. The middle of row A is 4.50 m from the left wall, 5.00 m from the front.",
  ]

  expect tab.has_text(
    css(".assumptions"),
    "heads at 132 cm, the attendee’s eyes at 118 cm and an interpreter 168 cm tall",
  )
  expect tab.has_text(
    css(".assumptions"),
    "25° to the speaker, 40° to the screen, a head turn of 60° and 10.00 m",
  )
}

test "printing from the browser's menu gives the sheet and nothing else" {
  tab = open_with(four_chairs())
  tab.set_printing(true)
  expect tab.is_visible(css("#sheet"))
    and not tab.is_visible(css("#plan"))
    and not tab.is_visible("Close")
  tab.set_printing(false)
  expect tab.is_visible(css("#plan")) and not tab.is_visible(css("#sheet"))
  tab.click("Print plan")
  tab.set_printing(true)
  tab.set_printing(false)
  expect tab.is_visible("Close")
}
