import ./examples { Example }
import ./room { Pillar }
import ./samples { at, bare_room, room_with_chairs, with_kept, with_parties }

fn spot(x: Int, y: Int, seats: Int) -> Spot {
  capacity = Capacity { available_count: seats, in_parties: 0, spare: seats }
  Spot { at: at(x, y), capacity, lapsed: [] }
}

test "suggestions are the best spots that are a metre apart" {
  spots = [
    spot(100, 100, 4), spot(300, 100, 9), spot(375, 100, 8), spot(400, 100, 7), spot(700, 100, 4),
  ]
  expect suggest(spots, bare_room()) == [spot(300, 100, 9), spot(400, 100, 7), spot(700, 100, 4)]
}

test "a spot that gives no seats isn't suggested" {
  expect suggest([spot(100, 100, 0), spot(300, 100, 1)], bare_room()) == [spot(300, 100, 1)]
}

test "nobody is asked to stand in a wall, a pillar, the lectern or a chair, or far away" {
  room = Room { ..room_with_chairs([(500, 400)]), pillars: [Pillar { at: at(300, 200) }] }
  places = candidates(room, seating.set_out(room).seats)
  expect [at(500, 100), at(500, 50), at(500, 325), at(375, 200), at(600, 650)].all(
    place => places.has(place)
  )
  expect not [at(500, 25), at(350, 200), at(550, 150), at(500, 350), at(600, 675)].any(
    place => places.has(place)
  )
}

test "every place on the grid is tried, if it's within 5 m and there's room to stand" {
  room = Room { ..room_with_chairs([]), width: 500, depth: 400, lectern: at(250, 200) }

  // The walls leave 17 places by 13. The lectern takes 21 of them, and the speaker 10 more.
  expect candidates(room, []).size == 17 * 13 - 31
}

test "standing on a spot gives the number of seats that it promised" {
  room = each(Example.town_hall, Example.seminar).room()
  seats = seating.set_out(room).seats
  for index, place in candidates(room, seats) {
    if index % 20 != 0 { continue }
    expect try_spot(room, seats, [], place).available_count()
      == Plan(Room { ..room, interpreter: place }).available_count()
  }
}

test "standing on a spot leaves the shortfall, and the kept seats unreserved, that it promised" {
  example = each(Example.town_hall, Example.seminar).room()
  kept: List<Str> = if each(false, true) { ["A4", "B4"] } else { [] }
  room = with_kept(with_parties(example, [(3, 1), (1, 2), (2, 0)], each(0, 3)), kept)
  (question, seats) = (question_for(room), seating.set_out(room).seats)
  for index, place in candidates(room, seats) {
    if index % 10 != 0 { continue }
    promise = try_spot(question, seats, seating.kept_chairs(question), place)
    plan = Plan(Room { ..room, interpreter: place })
    expect promise.shortfall(room) == plan.shortfall and promise.lapsed == plan.lapsed()
  }
}
