// The parts of a floor plan. One unit of the drawing is a centimetre of the room.
import ../rules/bodies { signing_radius }
import ../rules/labels { arrow_length, text_size }
import ../rules/measures { Point }
import ../rules/plan { Status }
import ../rules/room { Block, Pillar, Room, RoomWindow, Screen, Span, Wall }
import ../rules/seating { Seat }
import ../rules/wording { metres }
import ../rules/verdict { Concern }

fn margin(room: Room) -> Int { text_size(room) * 3 }

pub fn drawing_size(room: Room) -> (Int, Int) {
  (room.width + 2 * margin(room), room.depth + 2 * margin(room))
}

pub fn view_box(room: Room) -> Text {
  (width, height) = drawing_size(room)
  "{-margin(room)} {-margin(room)} {width} {height}"
}

pub view Floor(room: Room) {
  size = text_size(room)

  <rect class="floor" width={room.width} height={room.depth}/>
  for x in 100..room.width by 100 { <line class="grid" x1={x} x2={x} y2={room.depth}/> }
  for y in 100..room.depth by 100 { <line class="grid" y1={y} y2={y} x2={room.width}/> }
  <rect class="walls" x="-5" y="-5" width={room.width + 10} height={room.depth + 10}/>
  <text class="dimension" x={room.width / 2} y={room.depth + size * 9 / 4}>
    "{metres(room.width)} wide × {metres(room.depth)} deep · each square is 1 m"
  </text>
}

pub fn name_size(seat: Seat) -> Int {
  if seat.name.size > 3 { 15 } else { 19 }
}

// A companion's is round, a taken one is crossed and a kept one has a padlock, so they can be told
// apart without their colors.
pub view Chair(seat: Seat, status: Status, concerns: [Concern] = []) {
  <g class="chair {status.name}" transform="translate({seat.at.x} {seat.at.y})">
    <g transform="rotate({seat.angle})">
      if status == :companion {
        <circle class="cushion" r="22"/>
      } else {
        <rect class="cushion" x="-22" y="-21" width="44" height="41" rx="9"/>
      }
      if status == :taken {
        <path class="cross" d="M-21-20l12 11M21-20l-12 11M-21 19l12-11M21 19l-12-11"/>
      }
      <path class="backrest" d="M-19 25h38"/>
    </g>
    <text font-size={name_size(seat)}>{seat.name}</text>
    if seat.is_kept { <g transform="translate(12 22)"><Padlock/></g> }
    for concern in concerns {
      <g transform="translate({Int(concern) * 14 - 14} -20)"><Mark concern={concern}/></g>
    }
  </g>
}

pub view Padlock() {
  <g class="padlock">
    <circle r="14"/>
    <path class="shackle" d="M-4-1v-4a4 4 0 0 1 8 0v4"/>
    <rect x="-7" y="-2" width="14" height="10" rx="2"/>
  </g>
}

// Each kind has its own shape, so they can be told apart without their colors.
pub view Mark(concern: Concern) {
  outline = match concern {
    :blocked => "M-5-5h10v10h-10z"
    :glare => "M-6 0a6 6 0 0 0 12 0a6 6 0 0 0-12 0"
    :strain => "M0-6.5L6.5 5h-13z"
  }

  <path class="mark {concern.name}" d={outline}/>
}

pub view BlockOutline(block: Block) {
  padding = 36
  half = (block.per_row - 1) * block.seat_pitch / 2 + padding
  stagger = if block.is_staggered and block.rows > 1 { block.seat_pitch / 2 } else { 0 }

  <rect
    class="block"
    transform="translate({block.at.x} {block.at.y}) rotate({block.angle})"
    x={-half}
    y={-padding}
    width={2 * half + stagger}
    height={(block.rows - 1) * block.row_pitch + 2 * padding}
    rx="18"
  />
}

pub view Interpreter(room: Room) {
  label = labels.for_people(room).interpreter

  <g class="interpreter" transform="translate({room.interpreter.x} {room.interpreter.y})">
    <circle class="signing-space" class.on-riser={room.has_riser} r={signing_radius}/>
    <g transform="rotate({turn_to(room.facing)})">
      <path class="arms" d="M-19 0Q-27 18-13 26M19 0Q27 18 13 26"/>
      <ellipse class="shoulders" rx="23" ry="11"/>
      <circle class="head" r="10"/>
      <circle class="hand" cx="-11" cy="27" r="5"/>
      <circle class="hand" cx="11" cy="27" r="5"/>
      <path class="facing" d="M-11 {signing_radius - 2}h22l-11 {arrow_length}z"/>
    </g>
    <text class="tag" x={label.x - room.interpreter.x} y={label.y - room.interpreter.y}>
      "Interpreter"
    </text>
  </g>
}

// People are drawn facing the back wall, and then turned by this many degrees.
table turn_to(wall: Wall) -> Int {
  :back  => 0
  :left  => 90
  :front => 180
  :right => 270
}

pub view Lectern(room: Room) {
  (at, speaker, turn) = (room.lectern, bodies.speaker(room).at, turn_to(room.facing))
  label = labels.for_people(room).speaker

  <g class="lectern">
    <g transform="translate({at.x} {at.y}) rotate({turn})">
      <circle class="grip" cy="-25" r="50"/>
      <rect class="desk" x="-27" y="-22" width="54" height="38" rx="6"/>
      <path class="facing" d="M-11-10h22l-11 {arrow_length}z"/>
    </g>
    <g transform="rotate({turn} {speaker.x} {speaker.y})">
      <ellipse class="shoulders" cx={speaker.x} cy={speaker.y} rx="23" ry="11"/>
    </g>
    <circle class="head" cx={speaker.x} cy={speaker.y} r="10"/>
    <text class="tag" x={label.x} y={label.y}>"Speaker"</text>
  </g>
}

pub view PillarShape(pillar: Pillar, number: Int) {
  <g class="pillar" transform="translate({pillar.at.x} {pillar.at.y})">
    <circle r={F64(pillar.diameter) / 2.0}/>
    <text font-size={pillar.diameter * 2 / 5}>"P{number}"</text>
  </g>
}

pub view ScreenShape(room: Room, screen: Screen) {
  <g class="screen"><WallPiece room={room} span={screen.span} label="Screen" inset={9}/></g>
}

pub view WindowShape(room: Room, window: RoomWindow, number: Int) {
  label = if window.is_bright { "Window {number}" } else { "Window {number}, shaded" }

  <g class="window" class.bright={window.is_bright}>
    if window.is_bright {
      half = window.span.width / 2
      <g transform={wall_frame(room, window.span)}>
        for reach in [25, 50, 75] {
          <path class="daylight" d="M{-half} 0H{half}l{reach / 5} {reach}H{-half - reach / 5}z"/>
        }
      </g>
    }
    <WallPiece room={room} span={window.span} label={label} inset={-5}/>
  </g>
}

view WallPiece(room: Room, span: Span, label: Str, inset: Int) {
  half = F64(span.width) / 2.0
  upright = if span.wall == :back { 180 } else { 0 }

  <g transform={wall_frame(room, span)}>
    <rect class="grip" x={-half} y="-45" width={span.width} height="70"/>
    <rect class="pane" x={-half} y={inset - 7} width={span.width} height="14" rx="3"/>
    <text class="tag" transform="translate(0 {-text_size(room) - 8}) rotate({upright})">
      {label}
    </text>
  </g>
}

// Puts the origin in the middle of a span, with x along the wall and y pointing into the room.
fn wall_frame(room: Room, span: Span) -> Text {
  Point { x, y } = room.middle_of(span)
  turn = match span.wall {
    :front => 0
    :right => 90
    :back => 180
    :left => 270
  }

  "translate({x} {y}) rotate({turn})"
}
