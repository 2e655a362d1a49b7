// What a recommended seat promises its attendee. It's written out in plain measurements, apart from
// the code that it judges, so that a slip in one can't change the other. None of it runs.
import ./measures { Point }
import ./room { Room }
import ./seating { Seat }
import ./sight { Column, Sight, is_clear_of }

// With every other seat occupied, nothing touches a line from the attendee's eye to the
// interpreter, from the waist up and for 40 cm all round.
pub spec fn has_clear_view(room: Room, seats: [Seat], index: Size) -> Bool {
  view = waist_to_head(room, seats[index].at)
  speaker_at = Point { x: room.lectern.x, y: max(0, room.lectern.y - 50) }
  sees_past_audience = every other in 0..seats.size {
    other == index or sees_past_person(view, seats[other].at, room.people.head_height)
  }

  sees_past_pillars = every pillar in room.pillars {
    is_clear_of(view, Column { at: pillar.at, radius: (pillar.diameter + 1) / 2, top: 1000 })
  }

  sees_past_audience
    and sees_past_pillars
    and sees_past_person(view, speaker_at, room.stage_height + room.people.speaker_height)
    and is_clear_of(view, Column { at: room.lectern, radius: 30, top: room.stage_height + 115 })
}

spec fn waist_to_head(room: Room, eye: Point) -> Sight {
  feet = if room.has_riser { room.riser_height } else { 0 }
  waist = feet + room.people.interpreter_height * 60 / 100
  Sight {
    eye,
    eye_height: room.people.eye_height,
    target: room.interpreter,
    radius: 40,
    bottom: waist,
  }
}

spec fn sees_past_person(view: Sight, at: Point, height: Int) -> Bool {
  is_clear_of(view, Column { at, radius: 10, top: height })
    and is_clear_of(view, Column { at, radius: 23, top: height - 28 })
}
