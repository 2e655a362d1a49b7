// The eye is 120 cm up, and looks 4 m straight ahead at a target 80 cm wide.
fn looking_at(bottom: Height) -> Sight {
  eye = Point { x: 500, y: 500 }
  Sight { eye, eye_height: 120, target: Point { x: 500, y: 100 }, radius: 40, bottom }
}

fn head(x: Int, y: Int, top: Height = 130) -> Column {
  Column { at: Point { x, y }, radius: 10, top }
}

test "a head on the line blocks it, unless it's behind the eye or past the target" {
  expect looking_at(100).is_blocked_by(head(500, 300))
  expect not looking_at(100).is_blocked_by(head(500, 590))
  expect not looking_at(100).is_blocked_by(head(500, 49))
}

// Halfway there, the lines reach 20 cm to each side, and the head another 10.
test "a head that hides only the edge of the target blocks it" {
  expect looking_at(100).is_blocked_by(head(530, 300))
  expect looking_at(100).is_blocked_by(head(470, 300))
  expect not looking_at(100).is_blocked_by(head(531, 300))
}

// The lowest line climbs 40 cm in 4 m, so it passes 130 cm after the first metre.
test "a raised target is seen over a head that's far enough ahead" {
  expect looking_at(160).is_blocked_by(head(500, 410))
  expect not looking_at(160).is_blocked_by(head(500, 375))
}

test "a column below the eye blocks only where the lines have dropped to it" {
  expect not looking_at(100).is_blocked_by(head(500, 400, top: 105))
  expect looking_at(100).is_blocked_by(head(500, 180, top: 105))
  expect not looking_at(100).is_blocked_by(head(500, 180, top: 99))
}

type Near = Int where 0 <= it <= 300
type Low = Int where 80 <= it <= 200
type Slim = Int where 0 <= it <= 50

// Walks along the lines in small steps, and returns the least by which they miss the column.
fn least_clearance(sight: Sight, column: Column) -> F64 {
  var least = F64.infinity()
  for step in 0..=1000 {
    t = F64(step) / 1000.0
    x = F64(sight.eye.x) + t * F64(sight.target.x - sight.eye.x)
    y = F64(sight.eye.y) + t * F64(sight.target.y - sight.eye.y)
    z = F64(sight.eye_height) + t * F64(sight.bottom - sight.eye_height)
    to_centre = (x - F64(column.at.x)).hypot(y - F64(column.at.y))
    beside = to_centre - t * F64(sight.radius) - F64(column.radius)
    least = min(least, max(beside, z - F64(column.top)))
  }

  least
}

// sight_proof.stet proves that nothing is missed or blamed unfairly, by `is_clear_of`. This checks
// the same by other means, in case that definition is wrong.
test "it agrees with walking along the lines" (
  places: [(Near, Near); 3],
  heights: [Low; 3],
  radii: [Slim; 2],
) {
  points = places.map(((x, y)) => Point { x, y })
  sight = Sight {
    eye: points[0],
    eye_height: heights[0],
    target: points[1],
    radius: radii[0],
    bottom: heights[1],
  }

  column = Column { at: points[2], radius: radii[1], top: heights[2] }
  clearance = least_clearance(sight, column)

  // A step is under half a centimetre, so the walk can't settle anything closer than that.
  if clearance.abs() > 0.5 { expect sight.is_blocked_by(column) == (clearance < 0.0) }
}
