// What the card, the plan and the table say of one seat.
import test_tabs { css, role }
import ./page_helpers { click_seat, four_chairs, one_behind_another, open_with, read_text }
import ./rules/room { Block, Limits, Pillar, Room, RoomWindow, Screen, Span }
import ./rules/samples { at, bare_room, meeting, room_with_chairs }

with test_tabs

// From A1 at (650, 500, 118), the interpreter's face is at (500, 100, 156), the speaker's at
// (600, 100, 163) and the screen's middle at (850, 0, 220). The angles are 13.43, 42.30 and 20.56.
test "a seat shows its swings, its turn and its distance, and marks those over their limits" {
  tab = open_with(Room {
    ..four_chairs(),
    screen: Screen { span: Span { wall: :front, start: 750, width: 200 } },
  })

  click_seat(tab, "A1")
  expect read_text(tab, "#seat dt") == "To speaker|To screen|Head turn|Distance"
  expect read_text(tab, "#seat dd") == "14°|43°|21°|4.28 m"
  expect read_text(tab, "#seat .over dt") == "To screen"
  expect tab.attribute(css("#plan .to-screen"), "x2") == "850"
  expect tab.attribute(css("#plan .to-speaker"), "x2") == "600"
}

// These are the same four measurements, which first meet their limits and then pass one by 1.
test "each measurement is held to the attendee's own limit for it" {
  met = Limits { speaker_swing: 14, screen_swing: 43, turn: 21, distance: 428 }
  (limits, gauge, ending) = each(
    (met, "", "with every other seat occupied."),
    (
      Limits { ..met, speaker_swing: 13 },
      "To speaker",
      "14° to the speaker, and the limit is 13°.",
    ),
    (Limits { ..met, screen_swing: 42 }, "To screen", "43° to the screen, and the limit is 42°."),
    (Limits { ..met, turn: 20 }, "Head turn", "21° to the interpreter, and the limit is 20°."),
    (Limits { ..met, distance: 427 }, "Distance", "4.28 m away, and the limit is 4.27 m."),
  )

  screen = Screen { span: Span { wall: :front, start: 750, width: 200 } }
  tab = open_with(Room { ..room_with_chairs([(650, 500)]), screen, limits })
  expect read_text(tab, "#seat .over dt") == gauge
  expect tab.count(css("#reasons li")) == 1 and read_text(tab, "#reasons li").ends_with(ending)
}

test "a seat that sees the screen almost edge on is rejected, and one at the limit isn't" {
  (x, verdict, sentence) = each(
    (100, "Rejected", "The screen is seen 79° from straight in front, and the limit is 60°."),
    (285, "Rejected", "The screen is seen 61° from straight in front, and the limit is 60°."),
    (
      290,
      "Reserved",
      "The interpreter is in clear view from waist to head, with every other seat occupied.",
    ),
  )

  screen = Screen { span: Span { wall: :left, start: 100, width: 200 }, bottom: 150, height: 140 }
  tab = open_with(Room { ..meeting(at(300, 150), at(180, 120), [(x, 700)]), screen })
  expect read_text(tab, "#seat .verdict, #reasons li") == "{verdict}|{sentence}"
}

// The first pillar hides the speaker, and the second one end of the screen.
test "the plan rings whatever hides the speaker or the screen" {
  tab = open_with(Room {
    ..room_with_chairs([(500, 500)]),
    screen: Screen { span: Span { wall: :front, start: 200, width: 340 } },
    pillars: [Pillar { at: at(570, 300) }, Pillar { at: at(350, 250) }],
  })

  expect read_text(tab, "#reasons li")
    == "The speaker’s face is hidden by pillar 1.|The screen is partly hidden by pillar 2."
  expect ["", "[cx='570'][cy='300']", "[cx='350'][cy='250']"].map(
    place => tab.count(css("#plan .culprit{place}"))
  ) == [2, 1, 1]
}

test "the plan rings all that the interpreter's hands reach, when they hide the speaker" {
  tab = open_with(meeting(at(500, 150), at(540, 250), [(500, 600)]))
  expect read_text(tab, "#reasons li") == "The speaker’s face is hidden by the interpreter."
  expect tab.attribute(css("#plan .culprit"), "r") == "47"
}

test "a rejected seat gives its reasons, and the plan rings the head that's in the way" {
  tab = open_with(Room {
    ..four_chairs(),
    windows: [RoomWindow { span: Span { wall: :front, start: 480, width: 40 } }],
  })

  click_seat(tab, "A2")
  expect read_text(tab, "#seat h2, #seat .verdict") == "Seat A2|Rejected"
  expect tab.texts(css("#reasons li")) == [
    "The signing space is blocked by the person in A3.",
    "The interpreter is against the light of window 1.",
  ]
  expect tab.attribute(css("#plan .culprit"), "cy") == "400"
  expect tab.attribute(css("#plan .cone.blocked"), "d") == "M500 500L540 100L460 100z"
}

test "the buttons go through every seat, and round again" {
  tab = open_with(four_chairs())
  expect read_text(tab, "#seat h2, #seat .verdict") == "Seat A1|Reserved"
  tab.click("Previous seat")
  expect read_text(tab, "#seat h2, #seat .verdict") == "Seat A4|Recommended"
  tab.click("Show seat A3")
  tab.click("Next seat")
  expect read_text(tab, "#seat h2") == "Seat A4"
}

test "taking a chair away clears the view from behind it, until it's put back" {
  tab = open_with(four_chairs())
  click_seat(tab, "A3")
  tab.click("Take this chair away")
  expect read_text(tab, "#reserved li") == "A1|A2"
  tab.click("Chair block 3")
  tab.click("Put back 1 chair")
  expect read_text(tab, "#reserved li") == "A1|A3"
}

test "the chair that's taken away is the one that was chosen" {
  block = Block { at: at(300, 500), rows: 2, per_row: 2 }
  tab = open_with(Room { ..bare_room(), blocks: [block, Block { ..block, at: at(700, 500) }] })
  click_seat(tab, "B4")
  tab.click("Take this chair away")
  expect read_text(tab, "#plan .chair") == "A1|A2|B1|B2|A3|A4|B3"
}

test "a room with no chairs says what to do" {
  tab = open_with(bare_room())
  expect tab.has_text(css("#seat"), "Add some chairs")
  expect read_text(tab, "#outcome") == "4 short: 0 of 4 seats reserved"
}

test "the picture from a seat has the head that's in the way, in front of the interpreter" {
  tab = open_with(four_chairs())
  click_seat(tab, "A2")
  head = tab.bounding_box(css("#view .culprit .head"))
  expect head.overlaps(tab.bounding_box(css("#view .signing-space.blocked")))
  expect tab.bounding_box(css("#view .speaker")).x > tab.bounding_box(css("#view .interpreter")).x
  click_seat(tab, "A3")
  expect tab.count(css("#view .sitter, #view .blocked")) == 0
}

test "the table has every seat, with the reserved first and the reasons for each that's rejected" {
  tab = open_with(four_chairs())
  tab.click("Every seat")
  expect read_text(tab, "tbody .link") == "A1|A3|A4|A2"
  expect read_text(tab, "tbody .verdict") == "Reserved|Reserved|Recommended|Rejected"
  expect read_text(tab, "tbody tr:has(.rejected) > *")
    == "A2|Rejected|14°|–|The signing space is blocked by the person in A3."
  tab.click("Look from A4")
  expect read_text(tab, "#seat h2") == "Seat A4"
  tab.click("Columns")
  tab.click(role(:checkbox, "Head turn"))
  tab.click(role(:checkbox, "Distance"))
  expect read_text(tab, "tbody tr:has(.recommended) > *")
    .starts_with("A4|Recommended|7°|–|45°|5.66 m")
}

// A2 has a head in the way, a window behind the interpreter, and is a metre too far.
test "a seat with several reasons gives them all, on its card and in the table" {
  window = RoomWindow { span: Span { wall: :front, start: 480, width: 40 } }
  tab = open_with(Room { ..four_chairs(), windows: [window], limits: Limits { distance: 300 } })
  reasons = [
    "The signing space is blocked by the person in A3.",
    "The interpreter is against the light of window 1.",
    "The interpreter is 4.00 m away, and the limit is 3.00 m.",
  ]

  click_seat(tab, "A2")
  expect read_text(tab, "#reasons li") == reasons.join("|")
  tab.click("Every seat")
  expect read_text(tab, `tr:has([aria-label="Look from A2"]) .wrap`) == reasons.join(" ")
}

test "a rejected chair is marked with each kind of reason that it has" {
  // From A4 this is 9.25 degrees from the interpreter, and glare only reaches 9.05.
  window = RoomWindow { span: Span { wall: :front, start: 420, width: 40 } }
  tab = open_with(Room { ..four_chairs(), windows: [window], limits: Limits { turn: 30 } })
  expect read_text(tab, "#plan .chair:has(.blocked)") == "A2"
  expect read_text(tab, "#plan .chair:has(.glare)") == "A1|A2|A3"
  expect read_text(tab, "#plan .chair:has(.strain)") == "A4"
}

test "a double click takes away only one chair" {
  tab = open_with(four_chairs())
  tab.double_click("Take this chair away")
  expect read_text(tab, "#plan .chair") == "A2|A3|A4"
}

const leaning =
  "Someone ahead who leans 15 cm would get in the way, so safer seats are reserved first."

const taller = "Someone ahead who’s 10 cm taller than assumed would get in the way, so safer seats are reserved first."

// A1 is the easier seat, but its view passes 10 cm from the head in A2.
test "a view that a leaning head would spoil is flagged, and is reserved last" {
  tab = open_with(Room { ..room_with_chairs([(500, 500), (460, 300)]), requested: 1 })
  expect read_text(tab, "#reserved li") == "A2" and tab.count(css("#reasons .caution")) == 0
  click_seat(tab, "A1")
  expect read_text(tab, "#seat .verdict") == "Recommended"
  expect tab.texts(css("#reasons .caution")).has(leaning)
}

// On the riser, the line to the waist passes just over A1's head.
test "a view that a taller neighbour would block is flagged, and is reserved last" {
  tab = open_with(one_behind_another())
  expect read_text(tab, "#tally") == "2 of 2 seats recommended"
  expect read_text(tab, "#reserved li") == "A1" and tab.count(css("#reasons .caution")) == 0
  click_seat(tab, "A2")
  expect read_text(tab, "#seat .verdict, #reasons .caution") == "Recommended|{taller}"
}

// Halfway along, the lines reach 20 cm to the side. A leaning head reaches 25 cm toward them, and
// the shoulders 23, though only a taller person's are high enough to matter.
test "a seat's card says which flags apply" {
  (aside, cautions) = each((40, "{leaning}|{taller}"), (44, "{leaning}"), (46, ""))
  tab = open_with(room_with_chairs([(500, 500), (500 - aside, 300)]))
  click_seat(tab, "A1")
  expect read_text(tab, "#reasons .caution") == cautions
}
