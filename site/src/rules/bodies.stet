// The people and the furniture, as the columns that can get in the way of a view.
import ./measures { Height, Point, Radius, ceiling }
import ./room { Pillar, Room }
import ./sight { Column }

pub const head_radius = 10
pub const shoulder_radius = 23
pub const lectern_radius = 30
pub const lectern_height = 115

// The hands reach this far from the middle of the body, whichever way the interpreter faces.
pub const signing_radius = 40

const head_and_neck = 28
const eyes_below_crown = 12
const speaker_setback = 50

// Someone sitting or standing. `top` is how far the top of their head is above the room's floor.
pub data Person { at: Point, top: Height } where top >= 80

pub fn Person.head(self) -> Column { Column { at: @at, radius: head_radius, top: @top } }

pub fn Person.body(self) -> Column {
  Column { at: @at, radius: shoulder_radius, top: @top - head_and_neck }
}

pub fn Person.face_height(self) -> Height { @top - eyes_below_crown }

pub fn seated(room: Room, at: Point) -> Person { Person { at, top: room.people.head_height } }

// The speaker stands behind the lectern, on the side away from the wall that they face.
pub fn speaker(room: Room) -> Person {
  Point { x, y } = room.lectern
  at = match room.facing {
    :front => Point { x, y: min(room.depth, y + speaker_setback) }
    :back => Point { x, y: max(0, y - speaker_setback) }
    :left => Point { x: min(room.width, x + speaker_setback), y }
    :right => Point { x: max(0, x - speaker_setback), y }
  }

  Person { at, top: room.stage_height + room.people.speaker_height }
}

pub fn interpreter(room: Room) -> Person {
  Person { at: room.interpreter, top: lift(room) + room.people.interpreter_height }
}

// Everywhere that the interpreter's hands can be, and the floor below that.
pub fn interpreter_reach(room: Room) -> Column {
  Column { at: room.interpreter, radius: signing_radius, top: interpreter(room).top }
}

// A waist is at three fifths of a person's height.
pub fn interpreter_waist(room: Room) -> Height {
  lift(room) + room.people.interpreter_height * 3 / 5
}

// Returns how far the interpreter's feet are above the floor.
pub fn lift(room: Room) -> Int {
  if room.has_riser { room.riser_height } else { 0 }
}

pub fn lectern(room: Room) -> Column {
  Column { at: room.lectern, radius: lectern_radius, top: room.stage_height + lectern_height }
}

pub fn pillar_column(pillar: Pillar) -> Column {
  Column { at: pillar.at, radius: pillar.diameter.ceil_div(2), top: ceiling }
}

// Returns whatever takes up floor, apart from the chairs and the interpreter.
pub fn fixtures(room: Room) -> List<Column> {
  room.pillars.map(pillar_column) + [lectern(room), speaker(room).body()]
}

pub fn overlaps(column: Column, at: Point, radius: Radius) -> Bool {
  reach = column.radius + radius
  column.at.squared_distance(at) < reach * reach
}
