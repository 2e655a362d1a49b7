// The riser, the blinds and the staggered rows that are offered in a shortfall.
import test_tabs { css }
import ./page_helpers { enter, one_behind_another, open_with, read_text, saved_room }
import ./rules/examples { Example }
import ./rules/room { Block, Limits, Room, RoomWindow, Span }
import ./rules/samples { at, bare_room, room_with_chairs, with_parties }

with test_tabs

test "blinds are offered when they'd add seats, and only during a shortfall" {
  window = RoomWindow { span: Span { wall: :front, start: 400, width: 200 } }
  tab = open_with(Room { ..room_with_chairs([(500, 500)]), windows: [window], requested: 0 })
  expect tab.count(css("#remedies")) == 0
  enter(tab, "Single seats", "1")
  expect read_text(tab, "#remedies p > *") == "Draw the blinds|1 seat in all, no shortfall"
  tab.click("Draw the blinds")
  expect read_text(tab, "#outcome") == "1 seat reserved"
}

// B1 is 2 m behind A1. It sees over that head with a 60 cm riser, or round it from 70 cm aside.
test "a higher riser and staggered rows are offered, and give what they promise" {
  block = Block { at: at(500, 300), rows: 2, per_row: 1, row_pitch: 200, seat_pitch: 140 }
  tab = open_with(Room {
    ..bare_room(),
    lectern: at(425, 125),
    blocks: [block],
    has_riser: true,
    requested: 2,
    limits: Limits { speaker_swing: 40 },
  })

  expect read_text(tab, "#remedies p > *")
    == "Stagger the rows|2 seats in all, no shortfall|Use a 60 cm riser|2 seats in all, no shortfall"
  tab.click(each("Stagger the rows", "Use a 60 cm riser"))
  expect read_text(tab, "#outcome") == "2 seats reserved"
}

test "the blinds are drawn on every window" {
  windows = [440, 520].map(start => RoomWindow { span: Span { wall: :front, start, width: 40 } })
  tab = open_with(Room { ..room_with_chairs([(500, 500)]), windows, requested: 1 })
  tab.click("Draw the blinds")
  expect read_text(tab, "#outcome") == "1 seat reserved"
}

test "a riser is offered when there's none, and its button brings one" {
  room = Room {
    ..room_with_chairs([(500, 500), (500, 300)]),
    riser_height: 55,
    requested: 2,
    limits: Limits { speaker_swing: 40 },
  }

  tab = open_with(room)
  expect read_text(tab, "#remedies p > *") == "Use a 55 cm riser|2 seats in all, no shortfall"
  tab.click("Use a 55 cm riser")
  expect saved_room(tab) == Room { ..room, has_riser: true }
}

// A1 is 2 m behind A2, and sees over that head once the riser is about 55 cm high.
test "a riser that would help is offered, even if the next one up wouldn't" {
  (has_riser, riser_height) = each((false, 40), (true, 20), (false, 100))
  tab = open_with(Room {
    ..room_with_chairs([(500, 500), (500, 300)]),
    has_riser,
    riser_height,
    requested: 2,
    limits: Limits { speaker_swing: 40 },
  })

  expect read_text(tab, "#remedies p > *") == "Use a 60 cm riser|2 seats in all, no shortfall"
  tab.click("Use a 60 cm riser")
  expect read_text(tab, "#outcome") == "2 seats reserved"
}

test "it's “an 80 cm riser” on the button and on paper" {
  tab = open_with(Room { ..one_behind_another(), has_riser: false, requested: 2 })
  tab.click("Use an 80 cm riser")
  tab.click("Print plan")
  expect tab.texts(css("#sheet dd"))[0].ends_with(", on an 80 cm riser.")
}

test "a remedy is offered if it seats a party, and not if it only adds seats" {
  tab = open_with(with_parties(Example.town_hall.room(), [(2, 0)], 0))
  expect read_text(tab, "#outcome, #remedies p > *")
    == "2 short: 0 of 2 seats reserved|Draw the blinds|4 seats in all, no shortfall"
  tab.click("Draw the blinds")
  expect read_text(tab, "#party-1 li") == "A1|A2"
  tab.click("Parties")
  enter(tab, "Deaf members", "3")
  expect read_text(tab, "#plan .chair.recommended") == "A1|A2|B2|C8"
  tab.click("Undo")
  tab.click("Undo")
  enter(tab, "Deaf members", "3")
  expect read_text(tab, "#outcome, #remedies") == "3 short: 0 of 3 seats reserved"
}

test "a remedy that only helps gives the shortfall that it leaves" {
  tab = open_with(with_parties(Example.town_hall.room(), [(3, 0), (2, 0)], 1))
  expect read_text(tab, "#remedies p:first-of-type > *")
    == "Draw the blinds|4 seats in all, 3 short"
  tab.click("Draw the blinds")
  expect read_text(tab, "#outcome") == "3 short: 3 of 6 seats reserved"
}
