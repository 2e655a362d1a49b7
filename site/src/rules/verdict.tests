import ./room { Pillar, RoomWindow, Screen, Span }
import ./samples { at, meeting, room_with_chairs }

fn reasons_at_first_seat(room: Room) -> List<Reason> {
  judge(room, seating.set_out(room).seats, 0).reasons
}

// From here the interpreter is 4 m straight ahead, and the speaker is 15 degrees to the right.
fn one_chair() -> Room { room_with_chairs([(500, 500)]) }

test "a seat with nothing in its way is recommended" {
  expect reasons_at_first_seat(one_chair()) == []
}

test "every head in the way is named, and no other" {
  room = room_with_chairs([(500, 500), (500, 400), (500, 600), (400, 400), (480, 300)])
  expect reasons_at_first_seat(room) == [:signing_blocked([:sitter(1), :sitter(4)])]
}

// The waist is at 100 cm, and the line to it has to clear 132 cm with 1.75 m of the 4 m gone.
test "a riser clears a head only if it's high enough, and only if it's available" {
  room = room_with_chairs([(500, 500), (500, 300)])
  blocked: List<Reason> = [:signing_blocked([:sitter(1)])]
  expect reasons_at_first_seat(Room { ..room, has_riser: true, riser_height: 55 }) == []
  expect reasons_at_first_seat(Room { ..room, has_riser: true, riser_height: 45 }) == blocked
  expect reasons_at_first_seat(Room { ..room, has_riser: false, riser_height: 55 }) == blocked
}

// The lines reach 30 cm to the side there, so they miss the head and catch a shoulder.
test "a shoulder can hide the waist" {
  var room = room_with_chairs([(500, 500), (452, 200)])
  room.people.interpreter_height = 150
  expect reasons_at_first_seat(room) == [:signing_blocked([:sitter(1)])]
}

test "a pillar hides whatever is behind it" {
  expect reasons_at_first_seat(Room { ..one_chair(), pillars: [Pillar { at: at(470, 300) }] })
    == [:signing_blocked([:pillar(0)])]
  expect reasons_at_first_seat(Room { ..one_chair(), pillars: [Pillar { at: at(570, 300) }] })
    == [:speaker_hidden([:pillar(0)])]
}

test "the speaker and the interpreter can hide each other" {
  expect reasons_at_first_seat(Room { ..one_chair(), lectern: at(500, 250) })
    == [:signing_blocked([:lectern, :speaker])]
  expect reasons_at_first_seat(Room { ..one_chair(), interpreter: at(560, 260) })
    == [:speaker_hidden([:interpreter])]
}

test "a pillar hides a screen by one end, and the interpreter hides only a low one" {
  span = Span { wall: :front, start: 200, width: 340 }
  high = Room { ..one_chair(), screen: Screen { span } }
  expect reasons_at_first_seat(high) == []
  expect reasons_at_first_seat(Room { ..high, pillars: [Pillar { at: at(350, 250) }] })
    == [:screen_hidden([:pillar(0)])]
  expect reasons_at_first_seat(Room { ..high, screen: Screen { span, bottom: 130 } })
    == [:screen_hidden([:interpreter])]
}

test "a head hides a screen only by covering its middle" {
  screen = Screen { span: Span { wall: :front, start: 100, width: 300 }, bottom: 100 }
  expect reasons_at_first_seat(Room { ..room_with_chairs([(500, 500), (450, 400)]), screen })
    == [:screen_hidden([:sitter(1)])]
  expect reasons_at_first_seat(Room { ..room_with_chairs([(500, 500), (425, 400)]), screen }) == []
}

// The head is a quarter of the way to the speaker, where the line to their chin is at 126 cm. A
// stage of 40 cm lifts it to 136.
test "a head hides the speaker's face, unless a stage lifts it clear" {
  room = room_with_chairs([(500, 500), (525, 400)])
  expect reasons_at_first_seat(room) == [:speaker_hidden([:sitter(1)])]
  expect reasons_at_first_seat(Room { ..room, stage_height: 40 }) == []
}

// The lines meet the speaker's head 76.6% of the way along, so its crown covers the wall to 192 cm.
test "the speaker hides a screen by reaching a quarter of the way up it" {
  screen = Screen { span: Span { wall: :front, start: 515, width: 200 }, bottom: 92, height: 400 }
  expect reasons_at_first_seat(Room { ..one_chair(), screen }) == [:screen_hidden([:speaker])]
  expect reasons_at_first_seat(Room { ..one_chair(), screen: Screen { ..screen, bottom: 93 } })
    == []
}

test "a limit may be met, and not passed" {
  angles = Glance {
    to_speaker: 25,
    to_screen: 40,
    turn: 60,
    distance: 1000,
    round_interpreter: 75,
    round_screen: 60,
  }

  expect strains(angles, Limits {}) == []
  over = Glance {
    to_speaker: 26,
    to_screen: 41,
    turn: 61,
    distance: 1001,
    round_interpreter: 76,
    round_screen: 61,
  }

  expect strains(over, Limits {}) == [
    :speaker_swing(26), :screen_swing(41), :turn(61), :too_far(1001), :round_interpreter(76),
    :round_screen(61),
  ]
}

test "a seat gives all of its reasons" {
  var room = room_with_chairs([(500, 500), (500, 400)])
  room.windows = [RoomWindow { span: Span { wall: :front, start: 400, width: 200 } }]
  room.limits.distance = 300
  expect reasons_at_first_seat(room) == [:signing_blocked([:sitter(1)]), :glare([0]), :too_far(400)]
}

test "an interpreter on a high riser still can't stand on a chair" {
  room = Room { ..room_with_chairs([(500, 900), (500, 120)]), has_riser: true, riser_height: 100 }
  expect reasons_at_first_seat(room) == [:no_standing_room]
}

test "each reason is of the kind that its mark says" {
  blocked: List<Reason> = [
    :no_standing_room,
    :signing_blocked([]),
    :speaker_hidden([]),
    :screen_hidden([]),
  ]
  strained: List<Reason> = [
    :speaker_swing(0), :screen_swing(0), :turn(0), :too_far(0), :round_interpreter(0),
    :round_screen(0),
  ]
  expect blocked.all(reason => reason.concern() == :blocked)
  expect strained.all(reason => reason.concern() == :strain)
  expect Reason.glare([]).concern() == :glare
}

// The chair faces the left wall, and is 4 m to the side of the interpreter.
fn side_on(y: Int) -> Room {
  var room = meeting(at(200, 500), at(200, 380), [(600, y)])
  room.blocks[0].angle = -90
  room
}

test "a seat may be round the interpreter as far as the limit, from whichever way they face" {
  expect reasons_at_first_seat(side_on(480)) == [:round_interpreter(76)]
  expect reasons_at_first_seat(side_on(490)) == []
  expect reasons_at_first_seat(Room { ..side_on(480), limits: Limits { round_interpreter: 76 } })
    == []

  turned = Room { ..side_on(480), facing: :right }
  facing_it = judge(turned, seating.set_out(turned).seats, 0)
  expect facing_it.reasons == [] and facing_it.glance.to_speaker == 17
}

// The line to the edge of the face passes 33 cm from the interpreter's middle, and then 43.
test "the interpreter's hands hide the speaker's face" {
  expect reasons_at_first_seat(meeting(at(500, 150), at(540, 250), [(500, 600)]))
    == [:speaker_hidden([:interpreter])]
  expect reasons_at_first_seat(meeting(at(500, 150), at(550, 250), [(500, 600)])) == []
}

// The line to the screen's end passes 28 cm from the interpreter's middle, and then 20.
test "the interpreter hides a screen with their head or body, and not their hands" {
  screen = Screen { span: Span { wall: :front, start: 265, width: 200 }, bottom: 50, height: 100 }
  expect reasons_at_first_seat(Room { ..one_chair(), screen }) == []
  nearer = Screen { ..screen, span: Span { ..screen.span, start: 275 } }
  expect reasons_at_first_seat(Room { ..one_chair(), screen: nearer })
    == [:screen_hidden([:interpreter])]
}
