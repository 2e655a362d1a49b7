// Puts a plan's findings into words. The screen and the printout both use these.
import unicode
import ./blockers { Blocker, extra_height, lean }
import ./editing { Cut, Piece }
import ./measures { Point }
import ./plan { Plan }
import ./room { ChairId, Room }
import ./seating { Seat }
import ./verdict { Flag, Reason }

pub type Metres = Decimal(2)

const most_seats_named = 4

pub const unseated = "Couldn’t be seated together."
pub const moved_notice = "Something was moved to keep it inside the walls. Undo puts it back."

pub fn metres(centimetres: Int) -> Text { "{Metres.units(centimetres)} m" }

// Returns "a 60 cm" or "an 80 cm", to go before a noun.
pub fn a_height_of(centimetres: Int) -> Text {
  require 0 <= centimetres <= 100

  "{if centimetres is 8 | 11 | 18 | 80..=89 { "an" } else { "a" }} {centimetres} cm"
}

pub fn place(at: Point) -> Text {
  "{metres(at.x)} from the left wall, {metres(at.y)} from the front"
}

pub fn stage_caution(room: Room) -> Text {
  height = if room.has_riser { "{room.riser_height} cm above" } else { "level with" }
  "The plan takes the interpreter’s feet to be {height} the room’s floor. Check the spot against the stage’s edge."
}

// Returns a list such as "A1, A2 and A3".
pub fn listed(items: [Text]) -> Text {
  last = items.last() else return ""
  if items.size == 1 { last } else { "{items[..items.size - 1].join(", ")} and {last}" }
}

pub fn piece_name(piece: Piece) -> Text {
  match piece {
    :interpreter => "Interpreter"
    :lectern => "Lectern"
    :screen => "Screen"
    :window(index) => "Window {index + 1}"
    :pillar(index) => "Pillar {index + 1}"
    :block(index) => "Chair block {index + 1}"
  }
}

pub fn cut_notice(cut: Cut) -> Text {
  "{piece_name(cut.piece)} was cut to fit its wall, and is now {metres(cut.width)} wide. Undo puts it back."
}

pub fn outcome(plan: Plan) -> Text {
  spec asked = plan.room.deaf_count()
  spec found = plan.reserved.size
  claim if 0 < asked <= found { result == "{asked.with_noun("seat")} reserved" }
  claim if found < asked {
    result == "{asked - found} short: {found} of {asked.with_noun("seat")} reserved"
  }

  requested = plan.room.deaf_count().with_noun("seat")
  if plan.room.deaf_count() == 0 { return "No seats requested" }
  if plan.shortfall == 0 { return "{requested} reserved" }
  "{plan.shortfall} short: {plan.reserved.size} of {requested} reserved"
}

pub fn shortfall(count: Int) -> Text {
  if count == 0 { "no shortfall" } else { "{count} short" }
}

// Returns "2 more for companions", to go beside the outcome.
pub fn companions(plan: Plan) -> Text? {
  count = plan.names_with(:companion).size
  if count == 0 {
    none
  } else {
    "{count} more for {if count == 1 { "a companion" } else { "companions" }}"
  }
}

pub fn party_name(room: Room, index: Size) -> Text {
  name = room.parties[index].name
  if unicode.trim(name).is_empty() { "Party {index + 1}" } else { name }
}

// Returns a party's seats in a sentence, or says that it has none.
pub fn party_seats(plan: Plan, index: Size) -> Text {
  if plan.layout[index] is none { return unseated }
  (deaf, others) = (listed(plan.names_for(index, :reserved)), plan.names_for(index, :companion))
  match others {
    [] => "{deaf}."
    [one] => "{deaf}, with a companion in {one}."
    else => "{deaf}, with companions in {listed(others)}."
  }
}

// Returns the warning against making up a shortfall, unless a free seat would pass.
pub fn no_other_seat(plan: Plan) -> Text? {
  claim (result is not none)
    == (plan.shortfall > 0
      and every index in 0..plan.seats.size { plan.status_of(index) != :recommended })

  if plan.shortfall == 0 or not plan.names_with(:recommended).is_empty() { return none }
  passing = plan.verdicts.count(verdict => verdict.is_recommended())
  proviso = if passing > plan.reserved.size { " and is free" } else { "" }
  "No other seat passes the checks{proviso}. Please don’t make up the number with one."
}

// Returns the warning that some kept seats aren't reserved, with the reason for each.
pub fn lapsed(plan: Plan) -> Text? {
  claim (result is none) == plan.lapsed().is_empty()

  chairs = plan.lapsed()
  names = seating.names_of(plan.room, chairs)
  seats = List.filled_by(chairs.size, index => {
    why = if plan.seat_of(chairs[index]) is none {
      "no room for the chair"
    } else {
      "doesn’t pass the checks"
    }

    "{names[index]} ({why})"
  })

  if seats.is_empty() { none } else { "Kept, but not reserved: {listed(seats)}." }
}

// Returns the warning that goes with a spot or a remedy, given the kept seats that it would leave
// unreserved.
pub fn would_lapse(room: Room, chairs: [ChairId]) -> Text? {
  claim (result is none) == chairs.is_empty()

  if chairs.is_empty() { return none }
  names = some_of(seating.names_of(room, chairs), "more")
  "Kept {if chairs.size == 1 { "seat" } else { "seats" }} {names} wouldn’t be reserved."
}

// Returns a sentence for each of a seat's reasons. The seat's card and the table both show these.
pub fn reasons_for(plan: Plan, index: Size) -> List<Text> {
  require index < plan.seats.size
  claim result.is_empty() == plan.verdicts[index].is_recommended()
  claim result.size == plan.verdicts[index].reasons.size
  claim every position, reason in plan.verdicts[index].reasons {
    result[position] == explain(reason, plan)
  }

  plan.verdicts[index].reasons.map(reason => explain(reason, plan))
}

fn explain(reason: Reason, plan: Plan) -> Text {
  claim not result.is_empty()

  limits = plan.room.limits
  match reason {
    :no_standing_room => "The interpreter has no room to stand and sign there."
    :signing_blocked(by) => "The signing space is blocked by {culprits(by, plan)}."
    :glare(windows) => "The interpreter is against the light of {listed(windows.map(index => "window {index + 1}"))}."
    :speaker_hidden(by) => "The speaker’s face is hidden by {culprits(by, plan)}."
    :screen_hidden(by) => "The screen is partly hidden by {culprits(by, plan)}."
    :speaker_swing(swing) =>
      "The eyes swing {swing}° to the speaker, and the limit is {limits.speaker_swing}°."
    :screen_swing(swing) =>
      "The eyes swing {swing}° to the screen, and the limit is {limits.screen_swing}°."
    :turn(turn) => "The head turns {turn}° to the interpreter, and the limit is {limits.turn}°."
    :too_far(distance) =>
      "The interpreter is {metres(distance)} away, and the limit is {metres(limits.distance)}."
    :round_interpreter(angle) => "The interpreter is seen {angle}° from straight in front, and the limit is {limits.round_interpreter}°."
    :round_screen(angle) =>
      "The screen is seen {angle}° from straight in front, and the limit is {limits.round_screen}°."
  }
}

pub fn caution(flag: Flag, seat: Seat) -> Text {
  neighbour = match flag {
    :leaning => "who leans {lean} cm"
    :taller => "who’s {extra_height} cm taller than assumed"
  }

  upshot = if seat.is_kept { "but this seat is kept" } else { "so safer seats are reserved first" }
  "Someone ahead {neighbour} would get in the way, {upshot}."
}

fn culprits(blockers: [Blocker], plan: Plan) -> Text {
  var seats = List<Text>(), others = List<Text>()
  for blocker in blockers {
    match blocker {
      :sitter(index) => seats.push(plan.seats[index].name)
      :pillar(index) => others.push("pillar {index + 1}")
      :lectern => others.push("the lectern")
      :speaker => others.push("the speaker")
      :interpreter => others.push("the interpreter")
    }
  }

  if not seats.is_empty() { others.push(sitters(seats)) }
  listed(others)
}

fn sitters(seats: [Text]) -> Text {
  if seats.size == 1 { return "the person in {seats[0]}" }
  "the people in {some_of(seats, "more seats")}"
}

// Lists the seats, or if there are many, names a few and counts the rest.
fn some_of(seats: [Text], rest: Str) -> Text {
  if seats.size <= most_seats_named { return listed(seats) }
  named = most_seats_named - 1
  "{seats[..named].join(", ")} and {seats.size - named} {rest}"
}
