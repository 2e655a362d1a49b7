// The angles at a seat: how far the eyes and the head have to move, and what's behind the hands.
import ./bodies { signing_radius }
import ./measures { Point }
import ./room { Room, Span, Wall }
import ./seating { Seat }

// A bright window this many degrees to either side of the signing space still dazzles.
pub const glare_margin = 5.0

// No angle comes near this many degrees, and no room is this many centimetres from corner to
// corner.
pub type Reading = Int where 0 <= it <= 10_000

// The swings are measured from the interpreter's face, where a signer's eyes rest, and `turn` is
// how far that is from straight ahead. The last two say how far the seat is round from straight in
// front of the interpreter and of the screen. Angles are in degrees, and everything is rounded up.
pub data Glance {
  to_speaker: Reading,
  to_screen: Reading?,
  turn: Reading,
  distance: Reading,
  round_interpreter: Int,
  round_screen: Int?,
}

data Direction { x: F64, y: F64, z: F64 }

pub fn glance_from(room: Room, seat: Seat) -> Glance {
  spec squared =
    (seat.at.x - room.interpreter.x).power(2) + (seat.at.y - room.interpreter.y).power(2)
  claim result.distance >= 0 and squared <= result.distance * result.distance
  claim result.distance == 0 or (result.distance - 1) * (result.distance - 1) < squared

  (signer, speaker) = (bodies.interpreter(room), bodies.speaker(room))
  resting = direction(room, seat, signer.at, signer.face_height())
  to_screen = room.screen.map(screen => {
    middle = room.middle_of(screen.span)
    resting.angle_to(direction(room, seat, middle, screen.middle_height()))
  })

  round_screen = room.screen.map(screen => {
    middle = room.middle_of(screen.span)
    angle_round(middle, screen.span.wall.opposite(), seat.at)
  })

  facing = F64(seat.angle).to_radians()
  ahead = Direction { x: facing.sin(), y: -facing.cos(), z: 0.0 }
  Glance {
    to_speaker: resting.angle_to(direction(room, seat, speaker.at, speaker.face_height())),
    to_screen,
    turn: ahead.angle_to(Direction { ..resting, z: 0.0 }),
    distance: whole_distance(seat.at, signer.at),
    round_interpreter: angle_round(signer.at, room.facing, seat.at),
    round_screen,
  }
}

// For something at `subject` that faces a wall, returns how far `eye` is round from straight in
// front of it, on the floor plan.
fn angle_round(subject: Point, facing: Wall, eye: Point) -> Int {
  (x, y) = facing.toward()
  to_eye = Direction { x: F64(eye.x - subject.x), y: F64(eye.y - subject.y), z: 0.0 }
  Direction { x: F64(x), y: F64(y), z: 0.0 }.angle_to(to_eye)
}

// Returns the indexes of the bright windows that are behind the interpreter, seen from `eye`. A
// window counts at any height.
pub fn glaring_windows(room: Room, eye: Point) -> List<Size> {
  claim every index: Size {
    result.has(index)
      == (room.windows.get(index) is some(window)
        and window.is_bright
        and is_backdrop(room, eye, window.span))
  }

  var found = List<Size>()
  for index, window in room.windows {
    if window.is_bright and is_backdrop(room, eye, window.span) { found.push(index) }
  }

  found
}

fn is_backdrop(room: Room, eye: Point, span: Span) -> Bool {
  distance = max(eye.distance(room.interpreter), F64(signing_radius))
  reach = (F64(signing_radius) / distance).asin().to_degrees() + glare_margin
  (start, end) = room.ends_of(span)
  (one, other) = (bearing(eye, room.interpreter, start), bearing(eye, room.interpreter, end))

  // Ends that are on opposite sides may be joined behind the viewer's back, and not ahead.
  passes_ahead = one * other < 0.0 and (one - other).abs() < 180.0
  passes_ahead or one.abs() <= reach or other.abs() <= reach
}

// Returns how many degrees `place` is to the right of `ahead`, from -180 to 180.
pub fn bearing(eye: Point, ahead: Point, place: Point) -> F64 {
  (ahead_x, ahead_y) = (ahead.x - eye.x, ahead.y - eye.y)
  (place_x, place_y) = (place.x - eye.x, place.y - eye.y)
  sideways = F64(ahead_x * place_y - ahead_y * place_x)
  sideways.atan2(F64(ahead_x * place_x + ahead_y * place_y)).to_degrees()
}

fn direction(room: Room, seat: Seat, to: Point, height: Int) -> Direction {
  Direction {
    x: F64(to.x - seat.at.x),
    y: F64(to.y - seat.at.y),
    z: F64(height - room.people.eye_height),
  }
}

fn Direction.angle_to(self, other: Direction) -> Reading {
  along = @dot(other)
  apart = max(0.0, @dot(self) * other.dot(other) - along * along).sqrt()
  round_up(apart.atan2(along).to_degrees())
}

fn Direction.dot(self, other: Direction) -> F64 { @x * other.x + @y * other.y + @z * other.z }

fn whole_distance(from: Point, to: Point) -> Int {
  squared = from.squared_distance(to)
  root = squared.isqrt()
  if root * root == squared { root } else { root + 1 }
}

// The allowance stops a float's error from turning exactly 45 into 46.
fn round_up(value: F64) -> Int { (value - 1e-4).ceil().to_int_clamped(0, 10_000) }
