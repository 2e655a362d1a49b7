// Whether something stands between an eye and what it's looking at. Nothing here is sampled or
// rounded, so no head can slip between two rays.
import ./measures { Height, Point, Radius }

// An upright cylinder that stands on the floor, such as a head, a pair of shoulders or a pillar.
pub data Column { at: Point, radius: Radius, top: Height }

// All the lines from an eye to a target. The target is an upright cylinder too, from `bottom` up.
pub data Sight { eye: Point, eye_height: Height, target: Point, radius: Radius, bottom: Height }

// The line from the eye to the point (x, y, z), followed for `part / whole` of the way. The point
// is given in steps of 1 / `scale` cm, so it can be as finely placed as anyone likes.
pub spec data Ray { x: Int, y: Int, z: Int, scale: Int, part: Int, whole: Int }

// This is what "clear" means: no line from the eye to the target so much as grazes the column.
pub spec fn is_clear_of(sight: Sight, column: Column) -> Bool {
  every ray: Ray { not hits(sight, ray, column) }
}

pub spec fn hits(sight: Sight, ray: Ray, column: Column) -> Bool {
  Ray { x, y, z, scale, part, whole } = ray
  is_aimed_at_target = z >= scale * sight.bottom
    and is_within(x - scale * sight.target.x, y - scale * sight.target.y, scale * sight.radius)

  // These say where the ray stops. Each is multiplied by `unit`, which saves dividing by it.
  unit = whole * scale
  stop_x = unit * sight.eye.x + part * (x - scale * sight.eye.x)
  stop_y = unit * sight.eye.y + part * (y - scale * sight.eye.y)
  stop_z = unit * sight.eye_height + part * (z - scale * sight.eye_height)
  stops_in_column = stop_z <= unit * column.top
    and is_within(stop_x - unit * column.at.x, stop_y - unit * column.at.y, unit * column.radius)

  scale > 0 and whole > 0 and 0 <= part <= whole and is_aimed_at_target and stops_in_column
}

spec fn is_within(across: Int, along: Int, radius: Int) -> Bool {
  across * across + along * along <= radius * radius
}

// Seen from above, a fraction t of the way along, the lines fill a circle of t times the target's
// radius. That circle touches the column's when a·t² - 2·b·t + c is zero or less.
pub data Gap { a: Int, b: Int, c: Int }

// The fractions of the way along from `from / whole` to `to / whole`.
pub data Stretch { from: Int, to: Int, whole: Int }

pub fn Sight.is_blocked_by(self, column: Column) -> Bool {
  if @passes_wide_of(column.at, column.radius) { return false }
  stretch = @stretch_below(column.top) else return false
  @gap_to(column).closes_in(stretch)
}

// Most of a large audience is nowhere near the lines, which this finds quickly. It's true if a
// circle is outside the box that holds them, or too far to one side of the middle line.
pub fn Sight.passes_wide_of(self, at: Point, radius: Radius) -> Bool {
  (target_x, target_y) = (@target.x - @eye.x, @target.y - @eye.y)
  (x, y) = (at.x - @eye.x, at.y - @eye.y)
  reach = @radius + radius
  y - reach > max(0, target_y)
    or y + reach < min(0, target_y)
    or x - reach > max(0, target_x)
    or x + reach < min(0, target_x)
    or (target_x * y - target_y * x).abs() > reach * (target_x.abs() + target_y.abs())
}

// Returns the part of the way over which the lowest lines are no higher than `top`.
pub fn Sight.stretch_below(self, top: Height) -> Stretch? {
  rise = @bottom - @eye_height
  headroom = top - @eye_height
  match (top >= @eye_height, top >= @bottom) {
    (true, true) => Stretch { from: 0, to: 1, whole: 1 }
    (true, false) => Stretch { from: 0, to: headroom, whole: rise }
    (false, true) => Stretch { from: -headroom, to: -rise, whole: -rise }
    (false, false) => none
  }
}

pub fn Sight.gap_to(self, column: Column) -> Gap {
  (target_x, target_y) = (@target.x - @eye.x, @target.y - @eye.y)
  (column_x, column_y) = (column.at.x - @eye.x, column.at.y - @eye.y)
  Gap {
    a: target_x * target_x + target_y * target_y - @radius * @radius,
    b: target_x * column_x + target_y * column_y + @radius * column.radius,
    c: column_x * column_x + column_y * column_y - column.radius * column.radius,
  }
}

// A parabola is lowest at one end of a stretch, or else at its turning point, where t is b / a.
pub fn Gap.closes_in(self, stretch: Stretch) -> Bool {
  Stretch { from, to, whole } = stretch
  turns_inside = @a > 0 and @a * from <= @b * whole <= @a * to
  @at(from, whole) <= 0 or @at(to, whole) <= 0 or (turns_inside and @b * @b >= @a * @c)
}

fn Gap.at(self, part: Int, whole: Int) -> Int {
  @a * part * part - 2 * @b * part * whole + @c * whole * whole
}
