// The measurements of each kind of piece.
import ../planner { change }
import ../rules/editing { Piece }
import ../rules/room {
  Angle, Block, Diameter, Pitch, RiserHeight, Room, RowCount, RowLength, Screen, ScreenEdge, Span,
  SpanWidth, StageHeight, Stature,
}
import ./fields { LengthField, NumberField, Switch, WallField }
import ./ranges { Range, range_of }

pub view PieceFields(room: Room, piece: Piece) {
  match piece {
    :interpreter => <InterpreterFields room={room}/>
    :lectern => <LecternFields room={room}/>
    :screen => if room.screen is some(screen) { <ScreenFields room={room} screen={screen}/> }
    :window(index) => if room.windows.get(index) is some(window) {
      <SpanFields
        room={room}
        span={window.span}
        on.change={change(it => it.windows[index].span = value)}
      />
      <Switch
        class="whole"
        label="Bright, with no blind drawn"
        is_on={window.is_bright}
        on.change={change(it => it.windows[index].is_bright = value)}
      />
    }
    :pillar(index) => if room.pillars.get(index) is some(pillar) {
      <PositionFields room={room} piece={piece}/>
      <NumberField
        label="Thickness"
        unit="cm"
        number={pillar.diameter}
        range={range_of<Diameter>}
        on.change={change(it => it.pillars[index].diameter = value)}
      />
      <small>
        "Measure to its centre. For a square pillar, the thickness is from corner to corner."
      </small>
    }
    :block(index) => if room.blocks.get(index) is some(block) {
      <PositionFields room={room} piece={piece}/>
      <small>"That’s the middle of the first row."</small>
      <BlockFields block={block} on.change={change(it => it.blocks[index] = value)}/>
    }
  }
}

view PositionFields(room: Room, piece: Piece) {
  (at, margin) = (editing.position(room, piece), editing.wall_margin(piece))

  <LengthField
    label="From left wall"
    length={at.x}
    range={Range { least: margin, most: room.width - margin }}
    on.change={change(it => editing.move_to(edit it, piece, value, at.y))}
  />
  <LengthField
    label="From front wall"
    length={at.y}
    range={Range { least: margin, most: room.depth - margin }}
    on.change={change(it => editing.move_to(edit it, piece, at.x, value))}
  />
}

view InterpreterFields(room: Room) {
  <PositionFields room={room} piece={:interpreter}/>
  <Switch
    class="whole"
    label="A riser is available"
    is_on={room.has_riser}
    on.change={change(it => it.has_riser = value)}
  />
  <NumberField
    label="Their height"
    unit="cm"
    number={room.people.interpreter_height}
    range={range_of<Stature>}
    on.change={change(it => it.people.interpreter_height = value)}
  />
  if room.has_riser {
    <NumberField
      label="Riser height"
      unit="cm"
      number={room.riser_height}
      range={range_of<RiserHeight>}
      on.change={change(it => it.riser_height = value)}
    />
  }
}

view LecternFields(room: Room) {
  <PositionFields room={room} piece={:lectern}/>
  <NumberField
    label="Speaker’s height"
    unit="cm"
    number={room.people.speaker_height}
    range={range_of<Stature>}
    on.change={change(it => it.people.speaker_height = value)}
  />
  <NumberField
    label="Stage under it"
    unit="cm"
    number={room.stage_height}
    range={range_of<StageHeight>}
    on.change={change(it => it.stage_height = value)}
  />
}

view ScreenFields(room: Room, screen: Screen) {
  <SpanFields
    room={room}
    span={screen.span}
    on.change={change(it => it.screen = Screen { ..screen, span: value })}
  />
  <LengthField
    label="Above the floor"
    length={screen.bottom}
    range={range_of<ScreenEdge>}
    on.change={change(it => it.screen = Screen { ..screen, bottom: value })}
  />
  <LengthField
    label="Height"
    length={screen.height}
    range={range_of<ScreenEdge>}
    on.change={change(it => it.screen = Screen { ..screen, height: value })}
  />
}

view SpanFields(room: Room, span: Span, on.change: Span) {
  length = room.length_of(span.wall)

  <WallField label="Wall" wall={span.wall} on.change={on.change(Span { ..span, wall: value })}/>
  <LengthField
    label={if span.wall.runs_across() { "From left wall" } else { "From front wall" }}
    length={span.start}
    range={Range { least: 0, most: length - span.width }}
    on.change={on.change(Span { ..span, start: value })}
  />
  <LengthField
    label="Width"
    length={span.width}
    range={Range { ..range_of<SpanWidth>, most: length }}
    on.change={on.change(Span { ..span, width: value })}
  />
}

view BlockFields(block: Block, on.change: Block) {
  <NumberField
    label="Rows"
    unit=""
    number={block.rows}
    range={range_of<RowCount>}
    on.change={on.change(Block { ..block, rows: value })}
  />
  <NumberField
    label="Chairs in a row"
    unit=""
    number={block.per_row}
    range={range_of<RowLength>}
    on.change={on.change(Block { ..block, per_row: value })}
  />
  <NumberField
    label="Row to row"
    unit="cm"
    number={block.row_pitch}
    range={range_of<Pitch>}
    on.change={on.change(Block { ..block, row_pitch: value })}
  />
  <NumberField
    label="Chair to chair"
    unit="cm"
    number={block.seat_pitch}
    range={range_of<Pitch>}
    on.change={on.change(Block { ..block, seat_pitch: value })}
  />
  <NumberField
    label="Turned right"
    unit="°"
    number={block.angle}
    range={range_of<Angle>}
    on.change={on.change(Block { ..block, angle: value })}
  />
  <Switch
    class="whole"
    label="Stagger the rows"
    is_on={block.is_staggered}
    on.change={on.change(Block { ..block, is_staggered: value })}
  />
  if not block.removed.is_empty() {
    <button class="small whole" on.click={on.change(Block { ..block, removed: [] })}>
      "Put back {block.removed.size.with_noun("chair")}"
    </button>
  }
}
