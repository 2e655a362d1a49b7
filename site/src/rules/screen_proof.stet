// The proof that taking the screen in strips leaves none of it unchecked.
import ./blockers { Blocker }
import ./measures { Point }
import ./promises { hides_screen, is_in_way, sees_whole_screen, view_of_line, view_of_strip }
import ./room { Room, Screen }
import ./seating { Seat }
import ./sight { Column, Ray, Sight, hits, is_clear_of }
import ./sight_proof

pub proof fn strips_cover_screen(room: Room, seats: [Seat], index: Size) {
  require index < seats.size
  require every blocker: Blocker { not hides_screen(blocker, room, seats, index) }
  claim sees_whole_screen(room, seats, index)

  screen = room.screen else return
  eye = seats[index].at
  prove every distance in 0..=screen.span.width {
    every blocker: Blocker {
      blocker is :sitter(_)
        or not is_in_way(blocker, view_of_line(room, eye, screen, distance), room, seats, index)
    }
  } by {
    number = min(distance, screen.span.width - 1) / 20
    strip = view_of_strip(room, eye, screen, number)
    line_is_in_strip(room, eye, screen, distance, number)
    part_is_clear_too(strip, view_of_line(room, eye, screen, distance))
  }
}

proof fn part_is_clear_too(whole: Sight, part: Sight) {
  require is_part_of(part, whole)
  claim every column: Column { not is_clear_of(whole, column) or is_clear_of(part, column) } by {
    prove every ray: Ray { not hits(part, ray, column) or hits(whole, ray, column) } by {
      if hits(part, ray, column) { hit_is_shared(whole, part, ray, column) }
    }
  }
}

// The part is an upright line inside the whole's target.
spec fn is_part_of(part: Sight, whole: Sight) -> Bool {
  (across, along) = (part.target.x - whole.target.x, part.target.y - whole.target.y)
  part == Sight { ..whole, target: part.target, radius: 0 }
    and across * across + along * along <= whole.radius * whole.radius
}

proof fn hit_is_shared(whole: Sight, part: Sight, ray: Ray, column: Column) {
  require is_part_of(part, whole), hits(part, ray, column)
  claim hits(whole, ray, column)

  sight_proof.sides_are_shorter(
    ray.x - ray.scale * part.target.x,
    ray.y - ray.scale * part.target.y,
    0,
  )
}

proof fn line_is_in_strip(room: Room, eye: Point, screen: Screen, distance: Int, strip: Int) {
  require 0 <= distance <= screen.span.width, strip == min(distance, screen.span.width - 1) / 20
  claim is_part_of(
    view_of_line(room, eye, screen, distance),
    view_of_strip(room, eye, screen, strip),
  )

  (line, middle) = (
    view_of_line(room, eye, screen, distance).target,
    view_of_strip(room, eye, screen, strip).target,
  )
  (across, along) = (line.x - middle.x, line.y - middle.y)
  prove (across == 0 and -10 <= along <= 10) or (along == 0 and -10 <= across <= 10)
}
