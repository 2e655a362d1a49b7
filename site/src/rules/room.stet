// A venue as the coordinator describes it. Lengths are in centimetres.
import json { Json }
import ./measures { Coordinate, Height, Point, longest_wall }

pub const most_chairs = 1000
pub const most_rows = 26
pub const longest_row = 40
pub const narrowest_span = 30
pub const most_parties = 8
pub const most_deaf = 8
const most_companions = 4
pub const longest_party_name = 40

// The fields read their ranges from these types, by way of views/ranges.stet.
pub type WallLength = Int where 300 <= it <= longest_wall
pub type SpanWidth = Int where narrowest_span <= it <= longest_wall
pub type Stature = Int where 120 <= it <= 220
pub type SeatedHeight = Int where 80 <= it <= 160
pub type RiserHeight = Int where 5 <= it <= 100
pub type StageHeight = Int where 0 <= it <= 80
pub type ScreenEdge = Int where 50 <= it <= 400
pub type Diameter = Int where 20 <= it <= 400
pub type RowCount = Int where 1 <= it <= most_rows
pub type RowLength = Int where 1 <= it <= longest_row
pub type Pitch = Int where 45 <= it <= 300
pub type Angle = Int where -180 <= it <= 180
pub type AngleLimit = Int where 5 <= it <= 90
pub type Request = Int where 0 <= it <= most_chairs
pub type DeafCount = Int where 1 <= it <= most_deaf
pub type CompanionCount = Int where 0 <= it <= most_companions
pub type PartyName = Text where it.char_count() <= longest_party_name

pub table Wall | label: Str {
  front        | "Front"
  left         | "Left"
  right        | "Right"
  back         | "Back"
}

// A stretch of one wall. `start` is measured from the left wall, or else from the front one.
pub data Span { wall: Wall, start: Coordinate, width: SpanWidth }

pub data Screen { span: Span, bottom: ScreenEdge = 150, height: ScreenEdge = 140 }
pub data RoomWindow { span: Span, is_bright: Bool = true }
pub data Pillar { at: Point, diameter: Diameter = 50 }

// A chair's position in its block. Both count from 0.
pub data Slot { row: Int, column: Int }

// Says which chair is meant. `block` is an index into the room's blocks. A name such as "A9" won't
// do for this, since it changes when an earlier block does.
pub data ChairId { block: Size, slot: Slot }

// Rows of chairs. `at` is the middle of the first row, and `angle` is in degrees to the right of
// facing the front wall. `removed` has the chairs that were taken away, `taken` those that are
// someone else's, and `kept` those that an attendee has asked for.
pub data Block {
  at: Point,
  rows: RowCount = 4,
  per_row: RowLength = 5,
  seat_pitch: Pitch = 60,
  row_pitch: Pitch = 95,
  angle: Angle = 0,
  is_staggered: Bool = false,
  removed: List<Slot> = [],
  taken: List<Slot> = [],
  kept: List<Slot> = [],
}

pub data People {
  interpreter_height: Stature = 168,
  speaker_height: Stature = 175,
  eye_height: SeatedHeight = 118,
  head_height: SeatedHeight = 132,
}

// The most that a recommended seat may ask of the attendee. Angles are in degrees.
pub data Limits {
  speaker_swing: AngleLimit = 25,
  screen_swing: AngleLimit = 40,
  turn: AngleLimit = 60,
  distance: WallLength = 1000,
  round_interpreter: AngleLimit = 75,
  round_screen: AngleLimit = 60,
}

// Deaf attendees who sit side by side, with their hearing companions.
pub data Party { name: PartyName = "", deaf: DeafCount = 2, companions: CompanionCount = 0 }

pub type Parties = List<Party> where it.size <= most_parties

// `facing` is the wall that the speaker and the interpreter both face. `requested` is the number of
// single seats, which are for Deaf attendees outside any party, and include the kept seats.
pub data Room {
  name: Text = "",
  width: WallLength,
  depth: WallLength,
  lectern: Point,
  stage_height: StageHeight = 0,
  interpreter: Point,
  facing: Wall = :back,
  has_riser: Bool = false,
  riser_height: RiserHeight = 40,
  screen: Screen? = none,
  windows: List<RoomWindow> = [],
  pillars: List<Pillar> = [],
  blocks: List<Block> = [],
  people: People = People {},
  limits: Limits = Limits {},
  requested: Request = 4,
  parties: Parties = [],
}

Wall is Json
Span is Json
Screen is Json
RoomWindow is Json
Pillar is Json
Slot is Json
Block is Json
People is Json
Limits is Json
Party is Json
Room is Json

pub fn Wall.runs_across(self) -> Bool { self is :front | :back }

pub fn Wall.opposite(self) -> Wall {
  match self {
    :front => :back
    :back => :front
    :left => :right
    :right => :left
  }
}

// Returns the x and y of a step straight toward the wall.
pub fn Wall.toward(self) -> (Int, Int) {
  match self {
    :front => (0, -1)
    :back => (0, 1)
    :left => (-1, 0)
    :right => (1, 0)
  }
}

pub fn Room.has_stage(self) -> Bool { @stage_height > 0 }

pub fn Room.length_of(self, wall: Wall) -> WallLength {
  if wall.runs_across() { @width } else { @depth }
}

// Returns the place that's `distance` along a wall, or the wall's end if it's shorter than that.
pub fn Room.point_on(self, wall: Wall, distance: Int) -> Point {
  along = distance.clamp(0, @length_of(wall))
  match wall {
    :front => Point { x: along, y: 0 }
    :back => Point { x: along, y: @depth }
    :left => Point { x: 0, y: along }
    :right => Point { x: @width, y: along }
  }
}

pub fn Room.ends_of(self, span: Span) -> (Point, Point) {
  (@point_on(span.wall, span.start), @point_on(span.wall, span.start + span.width))
}

pub fn Room.middle_of(self, span: Span) -> Point {
  @point_on(span.wall, span.start + span.width / 2)
}

pub fn Room.screen_point(self, screen: Screen, from_start: Int) -> Point {
  @point_on(screen.span.wall, screen.span.start + from_start)
}

pub fn Screen.middle_height(self) -> Height { @bottom + @height / 2 }

// Returns the nearest place to (x, y) that's at least `margin` from every wall.
pub fn Room.nearest_inside(self, x: Int, y: Int, margin: Int) -> Point {
  require 0 <= margin <= 150

  Point { x: x.clamp(margin, @width - margin), y: y.clamp(margin, @depth - margin) }
}

pub fn Room.has_space_at(self, x: Int, y: Int, margin: Int) -> Bool {
  margin <= x <= @width - margin and margin <= y <= @depth - margin
}

// This includes the chairs that were taken away, and those that don't fit.
pub fn Room.chair_count(self) -> Int { @blocks.sum(block => block.rows * block.per_row) }

pub fn Room.deaf_count(self) -> Int { @requested + @parties.sum(party => party.deaf) }
