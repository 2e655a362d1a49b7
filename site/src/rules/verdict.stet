// Decides whether a seat is recommended, and if it isn't, gives every reason why.
import ./blockers { Blocker }
import ./bodies { signing_radius }
import ./glance { Glance }
import ./promises
import ./room { Limits, Room }
import ./seating { Seat }

// Angles are in degrees, and a window is given by its index.
pub type Reason =
  | no_standing_room
  | signing_blocked(List<Blocker>)
  | glare(windows: List<Size>)
  | speaker_hidden(List<Blocker>)
  | screen_hidden(List<Blocker>)
  | speaker_swing(Int)
  | screen_swing(Int)
  | turn(Int)
  | too_far(Int)
  | round_interpreter(Int)
  | round_screen(Int)

// The reasons in three broad kinds, which is as many as a chair on the plan has room to show.
pub table Concern | label: Str {
  blocked         | "Blocked"
  glare           | "Glare"
  strain          | "Angle or distance"
}

pub fn Reason.concern(self) -> Concern {
  match self {
    :no_standing_room | :signing_blocked(_) | :speaker_hidden(_) | :screen_hidden(_) => :blocked
    :glare(_) => :glare
    :speaker_swing(_) | :screen_swing(_) | :turn(_) | :too_far(_) => :strain
    :round_interpreter(_) | :round_screen(_) => :strain
  }
}

// A kind of neighbour who would block a recommended seat's view of the signing space.
pub type Flag = leaning | taller

pub data Verdict { seat: Seat, glance: Glance, reasons: List<Reason>, flags: List<Flag> }

pub fn Verdict.is_flagged(self) -> Bool { not @flags.is_empty() }

// Nothing else can reject a seat, so one that's rejected always has a reason to give.
pub fn Verdict.is_recommended(self) -> Bool { @reasons.is_empty() }

// A taken seat is judged like any other, but is never given out. Wherever the page counts the seats
// that are "recommended", it counts those that are available.
pub fn Verdict.is_available(self) -> Bool { @is_recommended() and not @seat.is_taken }

pub fn judge(room: Room, seats: [Seat], index: Size) -> Verdict {
  require index < seats.size
  claim result.seat == seats[index]
  claim result.glance == glance.glance_from(room, seats[index])
  claim if result.is_recommended() { promises.has_clear_view(room, seats, index) }
  claim if result.is_recommended() { promises.sees_face_past_hands(room, seats[index].at) }

  // Nothing but a real obstruction, glare or a limit keeps a seat from being recommended.
  claim result.is_recommended() == passes(room, seats, index)
  claim result.flags.has(:taller)
    == (result.is_recommended() and promises.depends_on_heights(room, seats, index))
  claim result.flags.has(:leaning)
    == (result.is_recommended() and promises.depends_on_sitting_still(room, seats, index))

  // A seat is rejected only for a fault that it has, and each fault is among its reasons.
  claim every reason: Reason {
    result.reasons.has(reason) == is_true_of(reason, room, seats, index)
  }

  seat = seats[index]
  angles = glance.glance_from(room, seat)
  reasons = obstructions(room, seats, index) + strains(angles, room.limits)
  prove if reasons.is_empty() { not promises.hides_speaker(:interpreter, room, seats, index) }
  var flags = List<Flag>()
  if reasons.is_empty() {
    if blockers.could_lean_into_view(room, seats, index) { flags.push(:leaning) }
    if blockers.could_be_tall_enough_to_block(room, seats, index) { flags.push(:taller) }
  }

  Verdict { seat, glance: angles, reasons, flags }
}

pub spec fn passes(room: Room, seats: [Seat], index: Int) -> Bool {
  0 <= index < seats.size
    and promises.sees_all_three(room, seats, index)
    and is_comfortable(room, seats[index])
}

spec fn is_comfortable(room: Room, seat: Seat) -> Bool {
  (angles, limits) = (glance.glance_from(room, seat), room.limits)
  glance.glaring_windows(room, seat.at).is_empty()
    and angles.to_speaker <= limits.speaker_swing
    and (angles.to_screen else 0) <= limits.screen_swing
    and angles.turn <= limits.turn
    and angles.distance <= limits.distance
    and angles.round_interpreter <= limits.round_interpreter
    and (angles.round_screen else 0) <= limits.round_screen
}

spec fn is_true_of(reason: Reason, room: Room, seats: [Seat], index: Size) -> Bool {
  (angles, limits) = (glance.glance_from(room, seats[index]), room.limits)
  match reason {
    :no_standing_room => not has_standing_room(room, seats)
    :signing_blocked(by) => by.size > 0 and by == blockers.of_signing(room, seats, index)
    :glare(windows) => windows.size > 0 and windows == glance.glaring_windows(room, seats[index].at)
    :speaker_hidden(by) => by.size > 0 and by == blockers.of_speaker(room, seats, index)
    :screen_hidden(by) => by.size > 0 and by == blockers.of_screen(room, seats, index)
    :speaker_swing(swing) => swing == angles.to_speaker and swing > limits.speaker_swing
    :screen_swing(swing) => angles.to_screen == swing and swing > limits.screen_swing
    :turn(turn) => turn == angles.turn and turn > limits.turn
    :too_far(distance) => distance == angles.distance and distance > limits.distance
    :round_interpreter(angle) =>
      angle == angles.round_interpreter and angle > limits.round_interpreter
    :round_screen(angle) => angles.round_screen == angle and angle > limits.round_screen
  }
}

// The interpreter needs the whole signing space free of walls, fixtures and chairs.
pub fn has_standing_room(room: Room, seats: [Seat]) -> Bool {
  claim result == promises.has_room_to_sign(room, seats)

  at = room.interpreter
  room.has_space_at(at.x, at.y, signing_radius)
    and not bodies.fixtures(room).any(column => bodies.overlaps(column, at, signing_radius))
    and not seats.any(seat => bodies.overlaps(seating.footprint(seat), at, signing_radius))
}

fn obstructions(room: Room, seats: [Seat], index: Size) -> List<Reason> {
  require index < seats.size
  claim result.is_empty()
    == (promises.sees_all_three(room, seats, index)
      and glance.glaring_windows(room, seats[index].at).is_empty())
  claim every reason: Reason {
    result.has(reason) == (reason.concern() != :strain and is_true_of(reason, room, seats, index))
  }

  before_hands = blockers.of_signing(room, seats, index)
  windows = glance.glaring_windows(room, seats[index].at)
  before_speaker = blockers.of_speaker(room, seats, index)
  before_screen = blockers.of_screen(room, seats, index)
  prove before_speaker.is_empty() or promises.hides_speaker(before_speaker[0], room, seats, index)
  prove before_screen.is_empty() or promises.hides_screen(before_screen[0], room, seats, index)

  var reasons = List<Reason>()
  if not has_standing_room(room, seats) { reasons.push(:no_standing_room) }
  if not before_hands.is_empty() { reasons.push(:signing_blocked(before_hands)) }
  if not windows.is_empty() { reasons.push(:glare(windows)) }
  if not before_speaker.is_empty() { reasons.push(:speaker_hidden(before_speaker)) }
  if not before_screen.is_empty() { reasons.push(:screen_hidden(before_screen)) }
  reasons
}

pub fn strains(angles: Glance, limits: Limits) -> List<Reason> {
  var reasons = List<Reason>()
  if angles.to_speaker > limits.speaker_swing { reasons.push(:speaker_swing(angles.to_speaker)) }
  if angles.to_screen is some(swing) and swing > limits.screen_swing {
    reasons.push(:screen_swing(swing))
  }

  if angles.turn > limits.turn { reasons.push(:turn(angles.turn)) }
  if angles.distance > limits.distance { reasons.push(:too_far(angles.distance)) }
  if angles.round_interpreter > limits.round_interpreter {
    reasons.push(:round_interpreter(angles.round_interpreter))
  }

  if angles.round_screen is some(angle) and angle > limits.round_screen {
    reasons.push(:round_screen(angle))
  }

  reasons
}

// Returns everything that hides the interpreter, the speaker or the screen from this seat.
pub fn Verdict.culprits(self) -> List<Blocker> {
  @reasons.flat_map(reason => match reason {
    :signing_blocked(by) | :speaker_hidden(by) | :screen_hidden(by) => by
    else => []
  })
}

pub fn Verdict.is_signing_blocked(self) -> Bool {
  @reasons.any(reason => reason is :signing_blocked(_))
}

pub fn Verdict.concerns(self) -> List<Concern> {
  Concern.all.filter(concern => @reasons.any(reason => reason.concern() == concern))
}
