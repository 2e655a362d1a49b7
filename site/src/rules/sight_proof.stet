// The proof that the formula in sight.stet never misses a blocked line, or blames a column that no
// line touches.
import ./measures { Height }
import ./sight { Column, Gap, Ray, Sight, Stretch, hits, is_clear_of }

pub proof fn formula_is_exact(sight: Sight) {
  claim every column: Column {
    sight.is_blocked_by(column) == not is_clear_of(sight, column)
  } by {
    column_is_judged_exactly(sight, column)
  }
}

proof fn column_is_judged_exactly(sight: Sight, column: Column) {
  claim sight.is_blocked_by(column) == not is_clear_of(sight, column)

  prove every ray: Ray { not hits(sight, ray, column) or sight.is_blocked_by(column) } by {
    if hits(sight, ray, column) { hit_is_found(sight, ray, column) }
  }

  if sight.is_blocked_by(column) { blame_is_fair(sight, column) }
}

proof fn hit_is_found(sight: Sight, ray: Ray, column: Column) {
  require hits(sight, ray, column)
  claim sight.is_blocked_by(column)

  hit_is_near(sight, ray, column)
  hit_closes_gap(sight, ray, column)
  hit_is_low(sight, ray, column)

  // So the circles touch within the stretch, which is where the formula looks.
  low_is_in_stretch(sight, column.top, ray.part, ray.whole)
  if sight.stretch_below(column.top) is some(stretch) {
    closing_is_found(sight.gap_to(column), stretch, ray.part, ray.whole)
  }
}

// The lowest lines are no higher than `top`, at `part / whole` of the way.
spec fn is_low(sight: Sight, top: Int, part: Int, whole: Int) -> Bool {
  whole * sight.eye_height + part * (sight.bottom - sight.eye_height) <= whole * top
}

spec fn parabola(a: Int, b: Int, c: Int, part: Int, whole: Int) -> Int {
  a * part * part - 2 * b * part * whole + c * whole * whole
}

// The quick test never lets off a column that a line hits.
proof fn hit_is_near(sight: Sight, ray: Ray, column: Column) {
  require hits(sight, ray, column)
  claim not sight.passes_wide_of(column.at, column.radius)

  Ray { part, whole, .. } = ray
  (target_x, target_y) = (sight.target.x - sight.eye.x, sight.target.y - sight.eye.y)
  (x, y) = (column.at.x - sight.eye.x, column.at.y - sight.eye.y)
  (off_x, off_y) = (part * target_x - whole * x, part * target_y - whole * y)
  reach = sight.radius + column.radius
  hit_closes_gap(sight, ray, column)
  touching = part * sight.radius + whole * column.radius
  sides_are_shorter(off_x, off_y, touching)
  is_in_box(target_x, x, reach, part, whole)
  is_in_box(target_y, y, reach, part, whole)
  is_in_band(target_x, target_y, x, y, reach, part, whole)
}

pub proof fn sides_are_shorter(x: Int, y: Int, length: Int) {
  require length >= 0, x * x + y * y <= length * length
  claim -length <= x <= length and -length <= y <= length
}

proof fn is_in_box(target: Int, at: Int, reach: Int, part: Int, whole: Int) {
  require whole > 0, 0 <= part <= whole
  require -whole * reach <= part * target - whole * at <= whole * reach
  claim min(0, target) <= at + reach and at - reach <= max(0, target)
}

proof fn is_in_band(
  target_x: Int,
  target_y: Int,
  x: Int,
  y: Int,
  reach: Int,
  part: Int,
  whole: Int,
) {
  require whole > 0
  require -whole * reach <= part * target_x - whole * x <= whole * reach
  require -whole * reach <= part * target_y - whole * y <= whole * reach

  spec width = reach * (max(target_x, -target_x) + max(target_y, -target_y))
  claim -width <= target_x * y - target_y * x <= width
}

proof fn hit_is_low(sight: Sight, ray: Ray, column: Column) {
  require hits(sight, ray, column)
  claim is_low(sight, column.top, ray.part, ray.whole)
}

// A line can only hit a column within the stretch that `stretch_below` gives.
proof fn low_is_in_stretch(sight: Sight, top: Height, part: Int, whole: Int) {
  require 0 <= part <= whole, whole > 0, is_low(sight, top, part, whole)
  claim sight.stretch_below(top) is some(stretch)
    and stretch.whole > 0
    and stretch.from * whole <= part * stretch.whole <= stretch.to * whole
}

// Where a line hits, it's inside both circles, so they touch.
proof fn hit_closes_gap(sight: Sight, ray: Ray, column: Column) {
  require hits(sight, ray, column)

  spec gap = sight.gap_to(column)
  claim parabola(gap.a, gap.b, gap.c, ray.part, ray.whole) <= 0

  Ray { x, y, scale, part, whole, .. } = ray
  unit = whole * scale
  triangle_inequality(
    unit * sight.eye.x + part * (x - scale * sight.eye.x) - unit * column.at.x,
    unit * sight.eye.y + part * (y - scale * sight.eye.y) - unit * column.at.y,
    unit * column.radius,
    part * (x - scale * sight.target.x),
    part * (y - scale * sight.target.y),
    part * scale * sight.radius,
  )
  prove parabola(gap.a, gap.b, gap.c, part * scale, whole * scale) <= 0
  scaling_keeps_sign(gap.a, gap.b, gap.c, part, whole, scale)
}

proof fn triangle_inequality(x: Int, y: Int, r: Int, u: Int, v: Int, s: Int) {
  require r >= 0, s >= 0, x * x + y * y <= r * r, u * u + v * v <= s * s
  claim (x - u) * (x - u) + (y - v) * (y - v) <= (r + s) * (r + s)

  (dot, cross) = (x * u + y * v, x * v - y * u)
  prove dot * dot + cross * cross == (x * x + y * y) * (u * u + v * v)
  product_grows(x * x + y * y, u * u + v * v, r * r, s * s)
  root_is_smaller(-dot, r * s)
}

proof fn root_is_smaller(a: Int, b: Int) {
  require b >= 0, a * a <= b * b
  claim a <= b
}

// If the circles touch anywhere in a stretch, `closes_in` says so.
proof fn closing_is_found(gap: Gap, stretch: Stretch, part: Int, whole: Int) {
  require whole > 0, stretch.whole > 0
  require stretch.from * whole <= part * stretch.whole <= stretch.to * whole
  require parabola(gap.a, gap.b, gap.c, part, whole) <= 0
  claim gap.closes_in(stretch)

  (a, b, c) = (gap.a, gap.b, gap.c)
  (from, to, steps) = (stretch.from, stretch.to, stretch.whole)

  // The three fractions are put over one denominator.
  scaling_keeps_sign(a, b, c, from, steps, whole)
  scaling_keeps_sign(a, b, c, to, steps, whole)
  scaling_keeps_sign(a, b, c, part, whole, steps)
  if parabola(a, b, c, from, steps) > 0 and parabola(a, b, c, to, steps) > 0 {
    dip_has_turning_point(a, b, c, from * whole, part * steps, to * whole, steps * whole)
  }
}

proof fn scaling_keeps_sign(a: Int, b: Int, c: Int, part: Int, whole: Int, factor: Int) {
  require factor > 0
  claim (parabola(a, b, c, part * factor, whole * factor) > 0)
    == (parabola(a, b, c, part, whole) > 0)
}

// A parabola that's above zero at both ends, and isn't in between, turns there at zero or below.
proof fn dip_has_turning_point(a: Int, b: Int, c: Int, low: Int, dip: Int, high: Int, whole: Int) {
  require low <= dip <= high, whole > 0, parabola(a, b, c, dip, whole) <= 0
  require parabola(a, b, c, low, whole) > 0, parabola(a, b, c, high, whole) > 0
  claim a > 0 and a * low <= b * whole <= a * high and b * b >= a * c

  // It falls from `low` to the dip, and rises from there to `high`.
  prove a * (low + dip) < 2 * b * whole
  prove 2 * b * whole < a * (high + dip)

  // Completing the square shows that the turning point is no higher than the dip.
  off_centre = a * dip - b * whole
  prove a * parabola(a, b, c, dip, whole)
    == off_centre * off_centre + (a * c - b * b) * (whole * whole)
  prove (a * c - b * b) * (whole * whole) <= 0
}

// The circles touch at an end of the stretch or at the turning point, and a line hits there.
proof fn blame_is_fair(sight: Sight, column: Column) {
  require sight.is_blocked_by(column)
  claim not is_clear_of(sight, column)

  Gap { a, b, c } = sight.gap_to(column)
  if sight.stretch_below(column.top) is some(stretch) {
    Stretch { from, to, whole } = stretch
    if parabola(a, b, c, from, whole) <= 0 {
      touch_is_hit(sight, column, from, whole)
    } else if parabola(a, b, c, to, whole) <= 0 {
      touch_is_hit(sight, column, to, whole)
    } else {
      prove a > 0 and a * from <= b * whole <= a * to and b * b >= a * c
      prove parabola(a, b, c, b, a) == a * (a * c - b * b)
      touch_is_hit(sight, column, b, a)
    }
  }
}

// The line that hits leans from the middle of the target toward the column, by no more than it can.
proof fn touch_is_hit(sight: Sight, column: Column, part: Int, whole: Int) {
  spec gap = sight.gap_to(column)

  require whole > 0, 0 <= part <= whole, is_low(sight, column.top, part, whole)
  require parabola(gap.a, gap.b, gap.c, part, whole) <= 0

  claim not is_clear_of(sight, column)

  off_x = whole * (column.at.x - sight.eye.x) - part * (sight.target.x - sight.eye.x)
  off_y = whole * (column.at.y - sight.eye.y) - part * (sight.target.y - sight.eye.y)
  touching = part * sight.radius + whole * column.radius
  prove off_x * off_x + off_y * off_y <= touching * touching
  if touching == 0 {
    sides_are_shorter(off_x, off_y, touching)
    middle = Ray { x: sight.target.x, y: sight.target.y, z: sight.bottom, scale: 1, part, whole }
    prove hits(sight, middle, column)
    return
  }

  x = touching * sight.target.x + sight.radius * off_x
  y = touching * sight.target.y + sight.radius * off_y
  (unit, reach) = (whole * touching, whole * column.radius)
  circle_scales(off_x, off_y, touching, sight.radius)
  circle_scales(off_x, off_y, touching, -reach)
  prove unit * sight.eye.x + part * (x - touching * sight.eye.x) - unit * column.at.x
    == -reach * off_x
  prove unit * sight.eye.y + part * (y - touching * sight.eye.y) - unit * column.at.y
    == -reach * off_y
  prove hits(sight, Ray { x, y, z: touching * sight.bottom, scale: touching, part, whole }, column)
}

proof fn circle_scales(x: Int, y: Int, radius: Int, factor: Int) {
  require x * x + y * y <= radius * radius
  claim (factor * x) * (factor * x) + (factor * y) * (factor * y)
    <= (factor * radius) * (factor * radius)
}
