// What a verdict means. It's written out in plain measurements, apart from the code that it judges,
// so that a slip in one can't change the other. None of it runs.
import ./blockers { Blocker }
import ./glance { Glance }
import ./measures { Point }
import ./room { Block, ChairId, Limits, Room, Screen, Slot }
import ./seating { Seat }
import ./sight { Column, Sight, is_clear_of }
import ./verdict { Verdict }

// The seats are the room's chairs. None is made up or listed twice, and a chair is missing only if
// it was taken away or there's no room for it.
pub spec fn are_chairs_of(room: Room, seats: [Seat]) -> Bool {
  opaque

  (every seat in seats { is_chair_of(room, seat) })
    and are_in_order(seats)
    and every index in 0..room.blocks.size {
      every slot: Slot {
        is_accounted_for(room, seats, ChairId { block: index, slot })
      }
    }
}

pub spec fn has_chair(block: Block, slot: Slot) -> Bool {
  0 <= slot.row < block.rows and 0 <= slot.column < block.per_row and not block.removed.has(slot)
}

pub spec fn is_chair_of(room: Room, seat: Seat) -> Bool {
  room.blocks.get(seat.chair.block) is some(block)
    and has_chair(block, seat.chair.slot)
    and seating.position_of(block, seat.chair.slot) == (seat.at.x, seat.at.y)
    and seat.angle == block.angle
    and seat.is_taken == block.taken.has(seat.chair.slot)
    and seat.is_kept == block.kept.has(seat.chair.slot)
    and seat.name.bytes == [u8(65 + seat.chair.slot.row)] + signed_decimal(number_of(room, seat))
    and is_free_floor(room, seat.at.x, seat.at.y, 21)
}

// Numbers run on from one block to the next.
pub spec fn number_of(room: Room, seat: Seat) -> Int {
  1
    + room.blocks[..min(seat.chair.block, room.blocks.size)].sum(block => block.per_row)
    + seat.chair.slot.column
}

pub spec fn have_own_names(seats: [Seat]) -> Bool {
  every later in 0..seats.size {
    every earlier in 0..later { seats[earlier].name != seats[later].name }
  }
}

// Where the chairs of two blocks overlap, it's the later block that gives way.
pub spec fn is_accounted_for(room: Room, seats: [Seat], chair: ChairId) -> Bool {
  if not has_chair(room.blocks[chair.block], chair.slot) { return true }
  (x, y) = seating.position_of(room.blocks[chair.block], chair.slot)
  not is_free_floor(room, x, y, 21) or any seat in seats {
    seat.chair == chair or (seat.chair.block < chair.block and not are_apart(seat.at, x, y, 42))
  }
}

pub spec fn are_in_order(seats: [Seat]) -> Bool {
  every later in 0..seats.size {
    every earlier in 0..later {
      seats[earlier].chair.block < seats[later].chair.block
        or (seats[earlier].chair.block == seats[later].chair.block
          and comes_before(seats[earlier].chair.slot, seats[later].chair.slot))
    }
  }
}

pub spec fn comes_before(one: Slot, other: Slot) -> Bool {
  one.row < other.row or (one.row == other.row and one.column < other.column)
}

// With every other seat occupied, nothing touches a line from the attendee's eye to the
// interpreter, from the waist up and for 40 cm all round.
pub spec fn has_clear_view(room: Room, seats: [Seat], index: Size) -> Bool {
  view = waist_to_head(room, seats[index].at)
  sees_past_audience = every other in 0..seats.size {
    other == index or sees_past_person(view, seats[other].at, room.people.head_height)
  }

  sees_past_pillars = every pillar in room.pillars {
    is_clear_of(view, Column { at: pillar.at, radius: (pillar.diameter + 1) / 2, top: 1000 })
  }

  sees_past_audience
    and sees_past_pillars
    and sees_past_person(view, speaker_at(room), room.stage_height + room.people.speaker_height)
    and is_clear_of(view, Column { at: room.lectern, radius: 30, top: room.stage_height + 115 })
}

// Nothing hides the interpreter, the speaker or the screen, and the interpreter has room to sign.
pub spec fn sees_all_three(room: Room, seats: [Seat], index: Size) -> Bool {
  opaque

  has_clear_view(room, seats, index) and has_room_to_sign(room, seats) and every blocker: Blocker {
    not hides_speaker(blocker, room, seats, index) and not hides_screen(blocker, room, seats, index)
  }
}

pub spec fn hides_signing(blocker: Blocker, room: Room, seats: [Seat], index: Size) -> Bool {
  blocker != :interpreter
    and is_in_way(blocker, waist_to_head(room, seats[index].at), room, seats, index)
}

pub spec fn hides_speaker(blocker: Blocker, room: Room, seats: [Seat], index: Size) -> Bool {
  if blocker == :interpreter { return not sees_face_past_hands(room, seats[index].at) }
  blocker != :speaker
    and is_in_way(blocker, view_of_face(room, seats[index].at), room, seats, index)
}

// Wherever the hands go, up to 40 cm from the interpreter's middle and as high as their head, they
// cross no line from the eye to the speaker's face.
pub spec fn sees_face_past_hands(room: Room, eye: Point) -> Bool {
  top = feet(room) + room.people.interpreter_height
  is_clear_of(view_of_face(room, eye), Column { at: room.interpreter, radius: 40, top })
}

// Someone sitting hides the screen by covering its middle. Anything else does by reaching a quarter
// of the way up any of its strips.
pub spec fn hides_screen(blocker: Blocker, room: Room, seats: [Seat], index: Size) -> Bool {
  screen = room.screen else return false
  eye = seats[index].at
  if blocker is :sitter(_) {
    middle = along_screen(room, screen, screen.span.width / 2)
    view = view_of(room, eye, middle, 0, screen.bottom + screen.height / 2)
    return is_in_way(blocker, view, room, seats, index)
  }

  any strip in 0..(screen.span.width + 19) / 20 {
    is_in_way(blocker, view_of_strip(room, eye, screen, strip), room, seats, index)
  }
}

// Strips are 20 cm wide, and the last is moved back so that it ends where the screen does.
pub spec fn view_of_strip(room: Room, eye: Point, screen: Screen, strip: Int) -> Sight {
  start = min(20 * strip, screen.span.width - 20)
  view_of(room, eye, along_screen(room, screen, start + 10), 10, screen.bottom + screen.height / 4)
}

// Whatever the strips are, nothing but the audience covers any centimetre along the screen, from a
// quarter of the way up.
pub spec fn sees_whole_screen(room: Room, seats: [Seat], index: Size) -> Bool {
  screen = room.screen else return true
  every distance in 0..=screen.span.width {
    every blocker: Blocker {
      blocker is :sitter(_)
        or not is_in_way(
          blocker,
          view_of_line(room, seats[index].at, screen, distance),
          room,
          seats,
          index,
        )
    }
  }
}

pub spec fn view_of_line(room: Room, eye: Point, screen: Screen, distance: Int) -> Sight {
  view_of(room, eye, along_screen(room, screen, distance), 0, screen.bottom + screen.height / 4)
}

// Some line of the view touches the blocker. Nobody is in their own way.
pub spec fn is_in_way(blocker: Blocker, view: Sight, room: Room, seats: [Seat], own: Size) -> Bool {
  match blocker {
    :sitter(other) => other < seats.size
      and other != own
      and not sees_past_person(view, seats[other].at, room.people.head_height)
    :pillar(number) => room.pillars.get(number) is some(pillar) and not is_clear_of(view, Column {
      at: pillar.at,
      radius: (pillar.diameter + 1) / 2,
      top: 1000,
    })
    :lectern =>
      not is_clear_of(view, Column { at: room.lectern, radius: 30, top: room.stage_height + 115 })
    :speaker =>
      not sees_past_person(view, speaker_at(room), room.stage_height + room.people.speaker_height)
    :interpreter =>
      not sees_past_person(view, room.interpreter, feet(room) + room.people.interpreter_height)
  }
}

// Someone else's head would be in the way of the signing space, if it moved 15 cm.
pub spec fn depends_on_sitting_still(room: Room, seats: [Seat], index: Size) -> Bool {
  any other in 0..seats.size {
    swaying = Column { at: seats[other].at, radius: 10 + 15, top: room.people.head_height }
    other != index and not is_clear_of(waist_to_head(room, seats[index].at), swaying)
  }
}

// Someone else would be in the way of the signing space, sitting upright, if they were 10 cm
// taller.
pub spec fn depends_on_heights(room: Room, seats: [Seat], index: Size) -> Bool {
  view = waist_to_head(room, seats[index].at)
  any other in 0..seats.size {
    other != index and not sees_past_person(view, seats[other].at, room.people.head_height + 10)
  }
}

// A seat with no flag is better than one with either or both. After that, so is using less of the
// limits.
pub spec fn is_better(one: Verdict, other: Verdict, limits: Limits) -> Bool {
  if one.flags.is_empty() != other.flags.is_empty() { return one.flags.is_empty() }
  thousandths_used(one.glance, limits) < thousandths_used(other.glance, limits)
}

spec fn thousandths_used(angles: Glance, limits: Limits) -> Int {
  screen = if angles.to_screen is some(swing) { 1000 * swing / limits.screen_swing } else { 0 }
  1000 * angles.distance / limits.distance
    + 1000 * angles.turn / limits.turn
    + 1000 * angles.to_speaker / limits.speaker_swing
    + screen
}

// The signing space reaches into no wall, fixture or chair.
pub spec fn has_room_to_sign(room: Room, seats: [Seat]) -> Bool {
  is_free_floor(room, room.interpreter.x, room.interpreter.y, 40) and every seat in seats {
    are_apart(seat.at, room.interpreter.x, room.interpreter.y, 40 + 21)
  }
}

// A circle on the floor is inside the walls, and overlaps no pillar, the lectern or the speaker.
pub spec fn is_free_floor(room: Room, x: Int, y: Int, radius: Int) -> Bool {
  min(x, y) >= radius
    and min(room.width - x, room.depth - y) >= radius
    and are_apart(room.lectern, x, y, radius + 30)
    and are_apart(speaker_at(room), x, y, radius + 23)
    and every pillar in room.pillars {
      are_apart(pillar.at, x, y, radius + (pillar.diameter + 1) / 2)
    }
}

pub spec fn are_apart(at: Point, x: Int, y: Int, least: Int) -> Bool {
  (at.x - x) * (at.x - x) + (at.y - y) * (at.y - y) >= least * least
}

spec fn waist_to_head(room: Room, eye: Point) -> Sight {
  view_of(room, eye, room.interpreter, 40, feet(room) + room.people.interpreter_height * 60 / 100)
}

// The face is the top 24 cm of the speaker, and is as wide as a head.
spec fn view_of_face(room: Room, eye: Point) -> Sight {
  view_of(room, eye, speaker_at(room), 10, room.stage_height + room.people.speaker_height - 24)
}

spec fn view_of(room: Room, eye: Point, target: Point, radius: Int, bottom: Int) -> Sight {
  Sight { eye, eye_height: room.people.eye_height, target, radius, bottom }
}

spec fn sees_past_person(view: Sight, at: Point, height: Int) -> Bool {
  is_clear_of(view, Column { at, radius: 10, top: height })
    and is_clear_of(view, Column { at, radius: 23, top: height - 28 })
}

spec fn feet(room: Room) -> Int {
  if room.has_riser { room.riser_height } else { 0 }
}

spec fn speaker_at(room: Room) -> Point {
  match room.facing {
    :front => Point { ..room.lectern, y: min(room.lectern.y + 50, room.depth) }
    :back => Point { ..room.lectern, y: max(room.lectern.y - 50, 0) }
    :left => Point { ..room.lectern, x: min(room.lectern.x + 50, room.width) }
    :right => Point { ..room.lectern, x: max(room.lectern.x - 50, 0) }
  }
}

spec fn along_screen(room: Room, screen: Screen, distance: Int) -> Point {
  along = max(0, screen.span.start + distance)
  match screen.span.wall {
    :front => Point { x: min(along, room.width), y: 0 }
    :back => Point { x: min(along, room.width), y: room.depth }
    :left => Point { x: 0, y: min(along, room.depth) }
    :right => Point { x: room.width, y: min(along, room.depth) }
  }
}
