// The plan that the coordinator works on.
import extra/zoomable { Zoomable }
import ../planner
import ../rules/plan { Status }
import ./shapes

pub view FloorPlan() {
  room = planner.room

  <Zoomable label="Floor plan" fills={true} class="frame">
    <svg id="plan" viewBox={shapes.view_box(room)} font-size={shapes.text_size(room)}>
      <shapes.Floor room={room}/>
      for index, window in room.windows key index {
        <shapes.WindowShape room={room} window={window} number={index + 1}/>
      }
      if room.screen is some(screen) { <shapes.ScreenShape room={room} screen={screen}/> }
      for index, seat in planner.plan.seats {
        <shapes.Chair seat={seat} status={planner.plan.status_of(index)}/>
      }
      for index, pillar in room.pillars key index {
        <shapes.PillarShape pillar={pillar} number={index + 1}/>
      }
      <shapes.Lectern room={room}/>
      <shapes.Interpreter room={room}/>
    </svg>
  </Zoomable>
}

pub view Legend() {
  <ul class="legend" aria-label="Key to the seats">
    for status in Status.all {
      <li><span class="swatch {status.name}"></span>{status.label}</li>
    }
  </ul>
}
