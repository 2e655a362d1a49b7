// What someone in a seat sees. Equal angles take equal widths across the picture, so a gap in it is
// the swing that the eyes make.
import ./blockers { Blocker }
import ./bodies
import ./glance { bearing }
import ./measures { Point }
import ./plan { Plan }
import ./room { Room, Span, Wall }

pub const picture_width = 360.0
pub const picture_height = 200.0
pub const horizon = 132.0

// The centimetres that are kept in view all round the signing space.
const spare = 8

// `aim` is how many degrees the picture's middle is to the right of the interpreter, and
// `half_view` is how many it takes in to each side.
pub type Camera { eye: Point, eye_height: Int, interpreter: Point, aim: F64, half_view: F64 }

// Where something is drawn. `y` is for the floor under it, and `scale` is for each centimetre.
pub data Placing { x: F64, y: F64, scale: F64 }

// The way that someone faces, as shares of a step to the picture's right and toward the viewer.
pub data Pose { rightward: F64, forward: F64 }

pub data Figure { key what: Blocker, placing: Placing }

// Frames the interpreter, the speaker and the screen. If they won't all fit, the interpreter does.
pub fn Camera.new(room: Room, eye: Point) -> Camera {
  var subjects: List<Point> = [room.interpreter, bodies.speaker(room).at]
  if room.screen is some(screen) {
    (start, end) = room.ends_of(screen.span)
    subjects.extend([start, end])
  }

  bearings = subjects.map(place => bearing(eye, room.interpreter, place).clamp(-90.0, 90.0))
  (left, right) = (bearings.min() else 0.0, bearings.max() else 0.0)

  // From close by, it takes a wide view to fit a standing person's height.
  distance = max(eye.distance(room.interpreter), 1.0)
  preferred = max((right - left) / 2.0 + 10.0, 9000.0 / distance).clamp(20.0, 65.0)

  // It's wider still if the signing space, with a little to spare, would cross an edge.
  per_cm = (1.0 / distance).to_degrees()
  beside = max(10.0, F64(bodies.signing_radius + spare) * per_cm)
  above = F64(bodies.interpreter(room).top + spare - room.people.eye_height) * per_cm
  below = F64(room.people.eye_height - bodies.interpreter_waist(room) + spare) * per_cm
  to_fit_height = picture_width / 2.0 * max(above / horizon, below / (picture_height - horizon))
  half_view = max(preferred, max(beside, to_fit_height))
  aim = ((left + right) / 2.0).clamp(beside - half_view, half_view - beside)
  Camera { eye, eye_height: room.people.eye_height, interpreter: room.interpreter, aim, half_view }
}

// Returns none for a place that's behind the viewer, or at their eye.
pub fn Camera.place(self, at: Point) -> Placing? {
  degrees = bearing(@eye, @interpreter, at) - @aim
  if degrees.abs() > 90.0 or at == @eye { return none }
  per_degree = picture_width / 2.0 / @half_view
  scale = per_degree * (1.0 / @eye.distance(at)).to_degrees()
  Placing {
    x: picture_width / 2.0 + degrees * per_degree,
    y: horizon + F64(@eye_height) * scale,
    scale,
  }
}

pub fn Camera.pose(self, at: Point, facing: Wall) -> Pose {
  (x, y) = facing.toward()
  (eye_x, eye_y) = (@eye.x - at.x, @eye.y - at.y)
  distance = max(@eye.distance(at), 1.0)
  Pose {
    rightward: F64(x * eye_y - y * eye_x) / distance,
    forward: F64(x * eye_x + y * eye_y) / distance,
  }
}

// Returns how far right of someone's middle to draw a part that's `beside` it, as seen from in
// front, and `ahead` of it.
pub fn Pose.x_of(self, beside: F64, ahead: F64) -> F64 { beside * @forward + ahead * @rightward }

// Returns whether that part is on the viewer's side of them.
pub fn Pose.shows(self, beside: F64, ahead: F64) -> Bool { ahead * @forward > beside * @rightward }

pub fn Placing.y_at(self, height: Int) -> F64 { @y - F64(height) * @scale }

// Returns everyone and everything that's in the picture, from the farthest to the nearest.
pub fn Camera.figures(self, plan: Plan) -> List<Figure> {
  var all: List<Blocker> = [:interpreter, :speaker, :lectern]
  for index in 0..plan.room.pillars.size { all.push(:pillar(index)) }
  for index in 0..plan.seats.size { all.push(:sitter(index)) }

  var shown = List<Figure>()
  for what in all {
    outline = plan.outline_of(what)
    placing = @place(outline.at) else continue

    // Twice the radius leaves room for the speaker's stage.
    reach = F64(2 * outline.radius) * placing.scale
    if -reach < placing.x < picture_width + reach { shown.push(Figure { what, placing }) }
  }

  shown.sorted_by(figure => -plan.outline_of(figure.what).at.squared_distance(@eye))
}

// Returns the `points` of a polygon for a patch of wall, whose edges curve in this projection.
pub fn Camera.patch(self, room: Room, span: Span, bottom: Int, top: Int) -> Text {
  steps = span.width.ceil_div(20)
  var upper = List<Text>(), lower = List<Text>()
  for step in 0..=steps {
    placing = @place(room.point_on(span.wall, span.start + span.width * step / steps)) else continue
    upper.push("{placing.x.to_fixed(1)},{placing.y_at(top).to_fixed(1)}")
    lower.push("{placing.x.to_fixed(1)},{placing.y_at(bottom).to_fixed(1)}")
  }

  (upper + lower.reversed()).join(" ")
}
