// What the venue's staff have to set up, for the reserved seats to be as good as the plan says.
import ./measures { Point }
import ./plan { Plan }
import ./room { Block, Room }
import ./seating { Seat, row_letter }
import ./wording { a_height_of, listed, metres, place }

pub data Instruction { key subject: Text, detail: Text }

pub fn for_venue(plan: Plan) -> List<Instruction> {
  room = plan.room
  stage = if room.has_stage() { ", on {a_height_of(room.stage_height)} stage" } else { "" }
  var all: List<Instruction> = [
    Instruction { subject: "Interpreter", detail: standing_spot(room) },
    Instruction { subject: "Lectern", detail: "{place(room.lectern)}{stage}." },
    Instruction {
      subject: "Facing",
      detail: "The speaker and the interpreter face the {room.facing.name} wall.",
    },
  ]

  if room.screen is some(screen) {
    origin = if screen.span.wall.runs_across() { "left wall" } else { "front" }
    detail = "On the {screen.span.wall.name} wall, starting {metres(screen.span.start)} from the {origin} and {metres(screen.bottom)} above the floor."
    all.push(Instruction { subject: "Screen", detail })
  }

  if blinds(room) is some(detail) { all.push(Instruction { subject: "Blinds", detail }) }
  for index, block in room.blocks {
    seats = plan.seats.filter(seat => seat.chair.block == index)
    if seats.is_empty() { continue }
    subject = if seats.size == 1 {
      "Chair {seats[0].name}"
    } else {
      "Chairs {seats[0].name}–{seats[seats.size - 1].name}"
    }

    all.push(Instruction { subject, detail: "{chairs(block, seats.size)}. {first_row(seats)}." })
  }

  all
}

// A stage has no outline, so in a room with one there's no knowing what's underfoot.
fn standing_spot(room: Room) -> Text {
  spot = place(room.interpreter)
  if room.has_stage() { return "{spot}. {wording.stage_caution(room)}" }
  if room.has_riser {
    "{spot}, on {a_height_of(room.riser_height)} riser."
  } else {
    "{spot}, on the floor."
  }
}

fn blinds(room: Room) -> Text? {
  var shaded = List<Text>()
  for index, window in room.windows {
    if not window.is_bright { shaded.push("window {index + 1}") }
  }

  if shaded.is_empty() { none } else { "Keep {listed(shaded)} shaded." }
}

fn chairs(block: Block, count: Int) -> Text {
  var layout: List<Text> = ["{count.with_noun("chair")} as drawn"]
  if block.per_row > 1 { layout.push("{block.seat_pitch} cm from centre to centre") }
  if block.rows > 1 {
    layout.push(
      "in {if block.is_staggered { "staggered " } else { "" }}rows {block.row_pitch} cm apart"
    )
  }

  if block.angle != 0 {
    layout.push(
      "turned {block.angle.abs()}° to the {if block.angle > 0 { "right" } else { "left" }}"
    )
  }

  layout.join(", ")
}

// This goes by the chairs that are set out, since a row may have lost some, or all of them.
fn first_row(seats: [Seat]) -> Text {
  require not seats.is_empty()

  row = seats.filter(seat => seat.chair.slot.row == seats[0].chair.slot.row)
  (one, other) = (row[0].at, row[row.size - 1].at)
  middle = Point { x: (one.x + other.x) / 2, y: (one.y + other.y) / 2 }
  "The middle of row {row_letter(row[0].chair.slot.row)} is {place(middle)}"
}
