// Draws one seat's lines of sight on the floor plan, and rings whatever is in their way.
import ../rules/bodies { signing_radius }
import ../rules/measures { Point }
import ../rules/plan { Plan }

pub view SightLines(plan: Plan, index: Size) {
  room = plan.room
  verdict = plan.verdicts.get(index) else return
  eye = verdict.seat.at

  <g class="sight-lines">
    <path
      class="cone"
      class.blocked={verdict.is_signing_blocked()}
      d={cone(eye, room.interpreter)}
    />
    <Line class="to-speaker" from={eye} to={bodies.speaker(room).at}/>
    if room.screen is some(screen) {
      <Line class="to-screen" from={eye} to={room.middle_of(screen.span)}/>
    }
    for position, blocker in verdict.culprits() key position {
      column = plan.outline_of(blocker)
      <circle class="culprit" cx={column.at.x} cy={column.at.y} r={column.radius + 7}/>
    }
    <circle class="viewer" cx={eye.x} cy={eye.y} r="36"/>
  </g>
}

view Line(from: Point, to: Point, ...line) {<line x1={from.x} y1={from.y} x2={to.x} y2={to.y} .../>}

// Returns a wedge from the eye to the two sides of the signing space.
fn cone(eye: Point, target: Point) -> Text {
  share = F64(signing_radius) / max(1.0, eye.distance(target))
  (side_x, side_y) = (F64(eye.y - target.y) * share, F64(target.x - eye.x) * share)
  corners = [1.0, -1.0].map(side => {
    "{(F64(target.x) + side * side_x).round()} {(F64(target.y) + side * side_y).round()}"
  })

  "M{eye.x} {eye.y}L{corners.join("L")}z"
}
