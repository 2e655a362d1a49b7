import ./room { RoomWindow, Screen, Wall }
import ./samples { at, bare_room }

fn seat_at(x: Int, y: Int, angle: Int = 0) -> Seat {
  Seat {
    name: "A1",
    at: at(x, y),
    angle,
    chair: room.ChairId { block: 0, slot: room.Slot { row: 0, column: 0 } },
    is_taken: false,
    is_kept: false,
  }
}

// Every face is level with the eye, so the angles are those on the plan.
fn level_room() -> Room {
  var level = bare_room()
  level.people = room.People { interpreter_height: 130, speaker_height: 130 }
  level
}

test "a swing is the angle between two faces, rounded up" {
  expect glance_from(level_room(), seat_at(500, 200)) == Glance {
    to_speaker: 45,
    to_screen: none,
    turn: 0,
    distance: 100,
    round_interpreter: 0,
    round_screen: none,
  }

  // atan(100 / 400) is 14.04 degrees.
  expect glance_from(level_room(), seat_at(500, 500)).to_speaker == 15
}

test "looking up at a screen counts as a swing" {
  span = Span { wall: :front, start: 400, width: 200 }
  high = Room { ..level_room(), screen: Screen { span, bottom: 268, height: 100 } }
  expect glance_from(high, seat_at(500, 200)).to_screen == 45
}

test "a turn is measured from the way that the chair faces" {
  expect glance_from(level_room(), seat_at(200, 400)).turn == 45
  expect glance_from(level_room(), seat_at(200, 400, angle: 45)).turn == 0
  expect glance_from(level_room(), seat_at(200, 400, angle: -45)).turn == 90
  expect glance_from(level_room(), seat_at(500, 400, angle: 180)).turn == 180
}

fn with_window(wall: Wall, start: Int, width: Int, is_bright: Bool = true) -> Room {
  Room { ..bare_room(), windows: [RoomWindow { span: Span { wall, start, width }, is_bright }] }
}

test "a window glares only from the seats that have it behind the interpreter" {
  expect glaring_windows(with_window(:front, 100, 800), at(500, 500)) == [0]
  expect glaring_windows(with_window(:front, 100, 800, is_bright: false), at(500, 500)) == []
  expect glaring_windows(with_window(:back, 100, 800), at(500, 500)) == []
  expect glaring_windows(with_window(:left, 0, 100), at(500, 500)) == []
  expect glaring_windows(with_window(:left, 0, 100), at(900, 150)) == [0]
}

test "every bright window behind the interpreter is named" {
  windows = [(420, true), (900, true), (480, false), (540, true)].map(((start, is_bright)) => {
    RoomWindow { span: Span { wall: :front, start, width: 40 }, is_bright }
  })

  expect glaring_windows(Room { ..bare_room(), windows }, at(500, 500)) == [0, 3]
}

// From 4 m the hands reach 5.74 degrees to each side. With the margin, that's 94.8 cm at the wall.
test "a window just beside the hands glares too" {
  expect glaring_windows(with_window(:front, 594, 100), at(500, 500)) == [0]
  expect glaring_windows(with_window(:front, 595, 100), at(500, 500)) == []
  expect glaring_windows(with_window(:front, 306, 100), at(500, 500)) == [0]
  expect glaring_windows(with_window(:front, 305, 100), at(500, 500)) == []
}

type Inside = Int where 21 <= it <= 979

test "glare agrees with trying each centimetre of the window" (
  wall: Wall,
  start: Inside,
  width: Inside,
  places: [Inside; 4],
) {
  (eye, signer) = (at(places[0], places[1]), at(places[2], places[3]))
  lit = Room { ..with_window(wall, start, max(width, 30)), interpreter: signer }
  reach = min(1.0, 40.0 / eye.distance(signer)).asin().to_degrees() + 5.0
  heading = F64(signer.y - eye.y).atan2(F64(signer.x - eye.x)).to_degrees()
  var nearest = 180.0
  for along in start..=start + max(width, 30) {
    glass = lit.point_on(wall, along)
    apart = F64(glass.y - eye.y).atan2(F64(glass.x - eye.x)).to_degrees() - heading
    nearest = min(nearest, ((apart + 180.0).floor_mod(360.0) - 180.0).abs())
  }

  if eye != signer and (nearest - reach).abs() > 1e-6 {
    expect glaring_windows(lit, eye).is_empty() == (nearest > reach)
  }
}

// 3,520² + 3,551² is one more than 5,000².
test "a distance that's only just over a whole centimetre is rounded up" {
  far = Room { ..bare_room(), width: 5000, depth: 5000 }
  expect glance_from(far, seat_at(500 + 3520, 100 + 3551)).distance == 5001
  expect glance_from(far, seat_at(500 + 3000, 100 + 4000)).distance == 5000
}

// Uses the law of cosines, on the triangle that the eye makes with two things that it looks at.
fn is_swing(degrees: Int, eye: (Point, Int), one: (Point, Int), other: (Point, Int)) -> Bool {
  (a, b, c) = (squared_length(eye, one), squared_length(eye, other), squared_length(one, other))
  if a == 0 or b == 0 { return true }
  exact = (F64(a + b - c) / (2.0 * F64(a * b).sqrt())).clamp(-1.0, 1.0).acos().to_degrees()
  exact - 0.001 <= F64(degrees) < exact + 1.0
}

fn squared_length(from: (Point, Int), to: (Point, Int)) -> Int {
  (from.0.x - to.0.x).pow(2) + (from.0.y - to.0.y).pow(2) + (from.1 - to.1).pow(2)
}

test "the angles agree with the triangles that they're in" (
  venue: Room,
  place: Point,
  facing: room.Angle,
) {
  (people, signer) = (venue.people, venue.interpreter)
  angles = glance_from(venue, seat_at(place.x, place.y, angle: facing))
  eye = (place, Int(people.eye_height))

  // Eyes are 12 cm below the crown, and the speaker is 50 cm behind the lectern.
  riser = if venue.has_riser { venue.riser_height } else { 0 }
  face = (signer, riser + people.interpreter_height - 12)
  Point { x, y } = venue.lectern
  speaker = match venue.facing {
    :front => at(x, min(venue.depth, y + 50))
    :back => at(x, max(0, y - 50))
    :left => at(min(venue.width, x + 50), y)
    :right => at(max(0, x - 50), y)
  }

  expect is_swing(
    angles.to_speaker,
    eye,
    face,
    (speaker, venue.stage_height + people.speaker_height - 12),
  )
  expect (angles.to_screen is none) == (venue.screen is none)
  if venue.screen is some(screen) and angles.to_screen is some(swing) {
    middle = venue.point_on(screen.span.wall, screen.span.start + screen.span.width / 2)
    expect is_swing(swing, eye, face, (middle, screen.bottom + screen.height / 2))
  }

  expect (angles.round_screen is none) == (venue.screen is none)
  if venue.screen is some(screen) and angles.round_screen is some(angle) {
    middle = venue.point_on(screen.span.wall, screen.span.start + screen.span.width / 2)
    expect place == middle
      or is_angle_round(angle, middle, heading_to(screen.span.wall) + 180.0, place)
  }

  if place != signer {
    heading = F64(signer.x - place.x).atan2(F64(place.y - signer.y)).to_degrees()
    turn = ((heading - F64(facing) + 180.0).floor_mod(360.0) - 180.0).abs()
    expect turn - 0.001 <= F64(angles.turn) < turn + 1.0
    expect is_angle_round(angles.round_interpreter, signer, heading_to(venue.facing), place)
  }
}

table heading_to(wall: Wall) -> F64 {
  :front => 0.0
  :right => 90.0
  :back  => 180.0
  :left  => 270.0
}

// Compares two compass headings: the way that the subject faces, and the way to the eye.
fn is_angle_round(degrees: Int, subject: Point, ahead: F64, eye: Point) -> Bool {
  heading = F64(eye.x - subject.x).atan2(F64(subject.y - eye.y)).to_degrees()
  exact = ((heading - ahead + 180.0).floor_mod(360.0) - 180.0).abs()
  exact - 0.001 <= F64(degrees) < exact + 1.0
}
