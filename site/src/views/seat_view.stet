// A picture of the room from one seat, with every other seat occupied.
import ../rules/bodies { Person, lectern_height, signing_radius }
import ../rules/panorama { Camera, Figure, Placing, Pose, horizon, picture_height, picture_width }
import ../rules/plan { Plan }
import ../rules/room { Room, Span, Wall, narrowest_span }

// The walls and the windows are only drawn this high. Their heights play no part in the checks.
const least_wall_height = 340
const sill_height = 80
const lintel_height = 270

pub view SeatView(plan: Plan, index: Size) {
  room = plan.room
  verdict = plan.verdicts.get(index) else return
  camera = Camera(room, verdict.seat.at)
  culprits = verdict.culprits()

  <svg
    id="view"
    viewBox="0 0 {picture_width} {picture_height}"
    role="img"
    aria-label="The view from seat {verdict.seat.name}"
  >
    <Backdrop room={room} camera={camera}/>
    for figure in camera.figures(plan) {
      <g
        class="figure"
        class.culprit={culprits.has(figure.what)}
        transform={standing_at(figure.placing)}
      >
        <FigureShape plan={plan} figure={figure} camera={camera}/>
      </g>
    }
    if camera.place(room.interpreter) is some(placing) {
      (waist, top) = (bodies.interpreter_waist(room), bodies.interpreter(room).top)
      <rect
        class="signing-space"
        class.blocked={verdict.is_signing_blocked()}
        transform={standing_at(placing)}
        x={-signing_radius}
        y={-top - 4}
        width={2 * signing_radius}
        height={top + 4 - waist}
        rx="4"
      />
    }
  </svg>
}

// Inside this, a unit is a centimetre, and the origin is on the floor.
fn standing_at(placing: Placing) -> Text {
  "translate({placing.x.to_fixed(1)} {placing.y.to_fixed(1)}) scale({placing.scale.to_fixed(3)})"
}

view Backdrop(room: Room, camera: Camera) {
  screen_top = room.screen.map(screen => screen.bottom + screen.height) else 0
  wall_height = max(least_wall_height, screen_top + 30)

  <rect class="ceiling" width={picture_width} height={horizon}/>
  <rect class="ground" y={horizon} width={picture_width} height={picture_height - horizon}/>
  for wall in Wall.all {
    whole = Span { wall, start: 0, width: room.length_of(wall) }
    <polygon
      class="wall"
      class.side={not wall.runs_across()}
      points={camera.patch(room, whole, 0, wall_height)}
    />
  }
  for index, window in room.windows key index {
    <polygon
      class="window"
      class.bright={window.is_bright}
      points={camera.patch(room, window.span, sill_height, lintel_height)}
    />
  }
  if room.screen is some(screen) {
    <polygon class="screen" points={camera.patch(room, screen.span, screen.bottom, screen_top)}/>
    for number, share in [7, 5, 6] key number {
      line = Span {
        ..screen.span,
        start: screen.span.start + screen.span.width / 8,
        width: max(narrowest_span, screen.span.width * share / 10),
      }
      top = screen_top - screen.height * (number + 1) * 2 / 9
      <polygon class="slide-text" points={camera.patch(room, line, top - screen.height / 14, top)}/>
    }
  }
}

view FigureShape(plan: Plan, figure: Figure, camera: Camera) {
  room = plan.room

  match figure.what {
    :sitter(index) => <g class="sitter shade-{index * 7 % 3}">
      <Bust top={room.people.head_height} bottom={0}/>
    </g>
    :pillar(index) => if room.pillars.get(index) is some(pillar) {
      <rect
        class="pillar"
        x={-pillar.diameter / 2}
        y="-3000"
        width={pillar.diameter}
        height="3000"
      />
    }
    :lectern => {
      <Platform height={room.stage_height}/>
      <path
        class="lectern"
        transform="translate(0 {-room.stage_height})"
        d="M-30 {-lectern_height}h60v14l-8 5V0h-44V{19 - lectern_height}l-8-5z"
      />
    }
    :speaker => {
      Person { at, top } = bodies.speaker(room)
      <g class="speaker">
        <Standing top={top} feet={room.stage_height} pose={camera.pose(at, room.facing)}/>
      </g>
    }
    :interpreter => {
      Person { at, top } = bodies.interpreter(room)
      pose = camera.pose(at, room.facing)

      // From behind, the body is drawn over the hands.
      <g class="interpreter">
        if pose.forward < 0.0 { <Arms top={top} pose={pose}/> }
        <Standing top={top} feet={bodies.lift(room)} pose={pose}/>
        if pose.forward >= 0.0 { <Arms top={top} pose={pose}/> }
      </g>
    }
  }
}

fn drawn_x(pose: Pose, beside: F64, ahead: F64) -> Text { pose.x_of(beside, ahead).to_fixed(1) }

view Arms(top: Int, pose: Pose) {
  low =
    "M{drawn_x(pose, -19.0, 0.0)} 35L{drawn_x(pose, -31.0, 8.0)} 57L{drawn_x(pose, -13.0, 26.0)} 47"
  high =
    "M{drawn_x(pose, 19.0, 0.0)} 35L{drawn_x(pose, 32.0, 8.0)} 52L{drawn_x(pose, 26.0, 22.0)} 27"

  <g transform="translate(0 {-top})">
    <path class="arms" d="{low}{high}"/>
    <ellipse class="hand" cx={drawn_x(pose, -9.0, 30.0)} cy="44" rx="7" ry="5"/>
    <ellipse class="hand" cx={drawn_x(pose, 25.0, 24.0)} cy="21" rx="5" ry="7"/>
  </g>
}

view Standing(top: Int, feet: Int, pose: Pose) {
  hips = feet + (top - feet) / 2

  <Platform height={feet}/>
  <path class="legs" d="M-17 {-hips - 8}h34L15 {-feet}H3L0 {-hips}L-3 {-feet}H-15z"/>
  <Bust top={top} bottom={hips}/>
  <g class="features" transform="translate(0 {-top})">
    if pose.forward < 0.0 {
      <rect class="back-of-head" x="-10" width="20" height="22" rx="10"/>
    } else {
      <path d="M-10 11a10 11 0 0 1 20 0q-9-2-12-7q-3 5-8 7z"/>
      for side, beside in [-4.0, 4.0] key side {
        if pose.shows(beside, 7.0) {
          <circle class="eye" cx={drawn_x(pose, beside, 7.0)} cy="13" r="1.1"/>
        }
      }
    }
  </g>
}

view Bust(top: Int, bottom: Int) {
  <rect class="neck" x="-4.5" y={20 - top} width="9" height="10"/>
  <path class="torso" d="M-19 {-bottom}L-23 {42 - top}q0-14 14-14h18q14 0 14 14L19 {-bottom}z"/>
  <rect class="head" x="-10" y={-top} width="20" height="25" rx="10"/>
}

view Platform(height: Int) {
  if height > 0 {
    <rect class="platform" x="-40" y={-height} width="80" height={height}/>
  }
}
