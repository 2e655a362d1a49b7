// The plan that the coordinator works on.
import extra/zoomable { Zoomable }
import ../planner
import ../rules/labels
import ../rules/plan { Status }
import ../rules/room { Room }
import ../rules/seating { Seat }
import ../rules/verdict { Concern }
import ../selection
import ./handles { Handle }
import ./shapes
import ./sight_lines { SightLines }
import ./standing_spots { SpotMap, SpotPins }

pub view FloorPlan() {
  room = planner.room

  <Zoomable label="Floor plan" fills={true}>
    <svg id="plan" viewBox={shapes.view_box(room)} font-size={labels.text_size(room)}>
      <shapes.Floor room={room}/>
      <SpotMap/>
      for index, block in room.blocks key index {
        <Handle piece={:block(index)}><shapes.BlockOutline block={block}/></Handle>
      }
      <Chairs/>
      if selection.seat is some(index) { <SightLines plan={planner.plan} index={index}/> }
      <Fixtures room={room}/>
      <SpotPins/>
      <Handle piece={:interpreter}><shapes.Interpreter room={room}/></Handle>
    </svg>
  </Zoomable>
}

view Fixtures(room: Room) {
  for index, window in room.windows key index {
    <Handle piece={:window(index)}>
      <shapes.WindowShape room={room} window={window} number={index + 1}/>
    </Handle>
  }
  if room.screen is some(screen) {
    <Handle piece={:screen}><shapes.ScreenShape room={room} screen={screen}/></Handle>
  }
  for index, pillar in room.pillars key index {
    <Handle piece={:pillar(index)}><shapes.PillarShape pillar={pillar} number={index + 1}/></Handle>
  }
  <Handle piece={:lectern}><shapes.Lectern room={room}/></Handle>
}

view Chairs() {
  for index, seat in planner.plan.seats {
    <g
      class="seat"
      data-seat={seat.name}
      on.pointerdown={press_seat(seat, event)}
      on.pointermove={handles.keep_pointer()}
    >
      <shapes.Chair
        seat={seat}
        status={planner.plan.status_of(index)}
        concerns={planner.plan.verdicts[index].concerns()}
      />
    </g>
  }
}

// A finger on a chair is more likely to be scrolling than moving the whole block.
fn press_seat(seat: Seat, event: PointerEvent) {
  selection.inspect(seat.name)
  if not event.touch { handles.grab(:block(seat.chair.block), event) }
}

pub view Legend() {
  <ul class="legend" aria-label="Key to the seats">
    for status in Status.all {
      <li><span class="swatch {status.name}"></span>{status.label}</li>
    }
    <li>
      <svg class="key large" viewBox="-15 -15 30 30" aria-hidden="true"><shapes.Padlock/></svg>
      "Kept"
    </li>
    for concern in Concern.all {
      <li>
        <svg class="key" viewBox="-7 -7 14 14" aria-hidden="true">
          <shapes.Mark concern={concern}/>
        </svg>
        {concern.label}
      </li>
    }
  </ul>
}
