import ../rules/room { Room }
import ../rules/samples { the_arena, the_hall }

test "only a large room with seats given out needs close-ups" {
  expect frames(Plan(the_hall())).is_empty()
  expect frames(Plan(Room { ..the_hall(), width: 1500 })).size == 1
  expect frames(Plan(Room { ..the_hall(), depth: 1100 })).size == 1
  expect frames(Plan(Room { ..the_arena(), parties: [], requested: 0 })).is_empty()
}

test "wherever the seats are, each is whole in a close-up that fits a sheet" (
  first: Point,
  others: List<Point>,
) {
  places = others + [first]
  found = cover(places)
  expect places.all(at => found.any(frame => {
    (at.x - frame.x).abs() <= frame.across - 35 and (at.y - frame.y).abs() <= frame.down - 35
  }))

  expect found.all(
    frame => F64(2 * frame.across) * scale <= 165.0 and F64(2 * frame.down) * scale <= 220.0
  )
}
