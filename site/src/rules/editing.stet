// The changes that can be made to a room.
import ./bodies { signing_radius }
import ./measures { Point }
import ./promises
import ./room { Block, ChairId, Pillar, Room, RoomWindow, Screen, Slot, Span, Wall }
import ./seating

// Something on the plan that can be picked up. The numbers are indexes into the room's lists.
pub type Piece = interpreter | lectern | screen | window(Size) | pillar(Size) | block(Size)

pub table Addition | label: Str {
  chairs           | "Chairs"
  pillar           | "Pillar"
  window           | "Window"
  screen           | "Screen"
}

pub fn pieces(room: Room) -> List<Piece> {
  var all: List<Piece> = [:interpreter, :lectern]
  if room.screen is not none { all.push(:screen) }
  for index in 0..room.windows.size { all.push(:window(index)) }
  for index in 0..room.pillars.size { all.push(:pillar(index)) }
  for index in 0..room.blocks.size { all.push(:block(index)) }
  all
}

pub fn position(room: Room, piece: Piece) -> Point {
  match piece {
    :interpreter => room.interpreter
    :lectern => room.lectern
    :screen => room.middle_of(room.screen?.span else panic("there's no screen"))
    :window(index) => room.middle_of(room.windows[index].span)
    :pillar(index) => room.pillars[index].at
    :block(index) => room.blocks[index].at
  }
}

// Returns the stretch of wall that a window or the screen takes up.
fn span_of(room: Room, piece: Piece) -> Span? {
  match piece {
    :screen => room.screen?.span
    :window(index) => room.windows[index].span
    else => none
  }
}

// Moves a piece as near to (x, y) as it can go, and tidies the room. A window or the screen goes to
// the nearest wall, and is cut to fit if that's too short.
pub fn move_to(edit room: Room, piece: Piece, x: Int, y: Int) -> ignorable Fitting {
  at = room.nearest_inside(x, y, 0)
  match piece {
    :interpreter => room.interpreter = at
    :lectern => room.lectern = at
    :screen => room.screen =
      room.screen.map(screen => Screen { ..screen, span: hung_near(room, screen.span, at) })
    :window(index) => room.windows[index].span = hung_near(room, room.windows[index].span, at)
    :pillar(index) => room.pillars[index].at = at
    :block(index) => room.blocks[index].at = at
  }

  tidy(edit room)
}

fn hung_near(room: Room, span: Span, at: Point) -> Span {
  // In a corner, it stays on the wall that it's on.
  wall = Wall.all.min_by(wall => (distance_to(room, wall, at), wall != span.wall)) else span.wall
  along = if wall.runs_across() { at.x } else { at.y }
  Span { wall, start: max(0, along - span.width / 2), width: span.width }
}

fn distance_to(room: Room, wall: Wall, at: Point) -> Int {
  match wall {
    :front => at.y
    :back => room.depth - at.y
    :left => at.x
    :right => room.width - at.x
  }
}

// Returns how near to a wall a piece's position may be.
pub table wall_margin(piece: Piece) -> Int {
  :interpreter => signing_radius
  :lectern     => 75  // The speaker needs room to stand behind it.
  else         => 0
}

// A window or the screen that was too wide for its wall, and how wide it is now.
pub data Cut { piece: Piece, width: Int }

// What it took to bring every piece inside the walls.
pub data Fitting { has_moved_or_cut: Bool, cuts: List<Cut> }

// Puts right whatever a change has left out of order. Every change ends with this.
pub fn tidy(edit room: Room) -> ignorable Fitting {
  claim room.requested == max(old room.requested, seating.kept_count(room))

  // A seat stays kept until it's taken, or its chair is gone.
  claim room.blocks.size == old room.blocks.size
  claim every index, before in old room.blocks {
    every slot: Slot {
      room.blocks[index].kept.has(slot)
        == (before.kept.has(slot)
          and promises.has_chair(before, slot)
          and not before.taken.has(slot))
    }
  }

  fitting = fit_to_walls(edit room)
  for edit block in room.blocks { drop_stale_marks(edit block) }
  raise_singles_to_kept(edit room)
  fitting
}

// Moves every piece inside the walls, as after the room has shrunk, and cuts any that's too wide.
fn fit_to_walls(edit room: Room) -> Fitting {
  before = copy room
  room.interpreter =
    before.nearest_inside(room.interpreter.x, room.interpreter.y, wall_margin(:interpreter))
  room.lectern = before.nearest_inside(room.lectern.x, room.lectern.y, wall_margin(:lectern))
  if edit room.screen is some(screen) { screen.span = fitted(before, screen.span) }
  for edit window in room.windows { window.span = fitted(before, window.span) }
  for edit pillar in room.pillars {
    pillar.at = before.nearest_inside(pillar.at.x, pillar.at.y, 0)
  }

  for edit block in room.blocks { block.at = before.nearest_inside(block.at.x, block.at.y, 0) }

  Fitting { has_moved_or_cut: room != before, cuts: cuts_between(before, room) }
}

fn fitted(room: Room, span: Span) -> Span {
  width = min(span.width, room.length_of(span.wall))
  Span { wall: span.wall, start: min(span.start, room.length_of(span.wall) - width), width }
}

// The two rooms have the same pieces.
fn cuts_between(before: Room, after: Room) -> List<Cut> {
  pieces(after).filter_map(piece => {
    (whole, span) = (try span_of(before, piece), try span_of(after, piece))
    if span.width < whole.width { Cut { piece, width: span.width } } else { none }
  })
}

// A mark goes with its row or column. A kept seat is also released when it's taken, or its chair is
// taken away.
fn drop_stale_marks(edit block: Block) {
  (rows, per_row) = (block.rows, block.per_row)
  block.removed.retain(slot => 0 <= slot.row < rows and 0 <= slot.column < per_row)
  block.taken.retain(slot => 0 <= slot.row < rows and 0 <= slot.column < per_row)
  block.kept.retain(slot => 0 <= slot.row < rows and 0 <= slot.column < per_row)
  block.kept.retain(slot => not block.removed.has(slot) and not block.taken.has(slot))
}

// Each kept seat is one of the single seats.
fn raise_singles_to_kept(edit room: Room) {
  room.requested = max(room.requested, seating.kept_count(room))
}

// Adds a piece, where it won't hide the last one of its kind, and returns it.
pub fn add(edit room: Room, addition: Addition) -> Piece {
  (middle, halfway) = (room.width / 2, room.depth / 2)
  piece: Piece = match addition {
    :chairs => {
      room.blocks.push(Block { at: beside_earlier(room, middle, halfway, room.blocks.size) })
      :block(room.blocks.size - 1)
    }
    :pillar => {
      room.pillars.push(Pillar {
        at: beside_earlier(room, middle / 2, halfway / 2, room.pillars.size),
      })

      :pillar(room.pillars.size - 1)
    }
    :window => {
      start = (50 + 200 * room.windows.size) % (room.depth - 150)
      room.windows.push(RoomWindow { span: Span { wall: :left, start, width: 150 } })
      :window(room.windows.size - 1)
    }
    :screen => {
      room.screen = room.screen
        else Screen { span: Span { wall: :front, start: middle - 120, width: 240 } }
      :screen
    }
  }

  tidy(edit room)
  piece
}

// Of the pieces of one kind, later ones go to the right and the left of the first, by turns.
fn beside_earlier(room: Room, x: Int, y: Int, count: Size) -> Point {
  shift = (count + 1) / 2 * if count % 2 == 1 { 330 } else { -330 }
  Point { x: (x + shift).floor_mod(room.width), y }
}

pub fn Piece.can_be_removed(self) -> Bool { self is not :interpreter | :lectern }

pub fn remove(edit room: Room, piece: Piece) {
  match piece {
    :interpreter | :lectern => {}
    :screen => room.screen = none
    :window(index) => _ = room.windows.remove(index)
    :pillar(index) => _ = room.pillars.remove(index)
    :block(index) => _ = room.blocks.remove(index)
  }
}

pub fn set_taken(edit room: Room, chair: ChairId, is_taken: Bool) {
  set_mark(edit room.blocks[chair.block].taken, chair.slot, is_taken)
}

pub fn set_kept(edit room: Room, chair: ChairId, is_kept: Bool) {
  set_mark(edit room.blocks[chair.block].kept, chair.slot, is_kept)
}

pub fn take_away(edit room: Room, chair: ChairId) {
  room.blocks[chair.block].removed.push(chair.slot)
}

fn set_mark(edit marked: List<Slot>, slot: Slot, is_marked: Bool) {
  marked.retain(other => other != slot)
  if is_marked { marked.push(slot) }
}
