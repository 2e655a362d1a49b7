import ./examples { Example }
import ./measures { Point }
import ./room { AngleLimit, Block, Limits, Screen, Span, Wall }
import ./samples { at, bare_room, room_with_chairs }

// A2 is behind A3. Of the others, A3 is straight ahead and nearest, and A4 has the farthest to
// turn.
fn asking_for(requested: Int) -> Plan {
  Plan(Room { ..room_with_chairs([(650, 500), (500, 500), (500, 400), (100, 500)]), requested })
}

test "the easiest seats are reserved first" {
  expect asking_for(0).reserved_names() == []
  expect asking_for(1).reserved_names() == ["A3"]
  expect asking_for(2).reserved_names() == ["A1", "A3"]
  expect asking_for(3).reserved_names() == ["A1", "A3", "A4"]
  expect asking_for(3).shortfall == 0
}

test "a rejected seat is never used to make up the numbers" {
  expect asking_for(5).reserved_names() == ["A1", "A3", "A4"]
  expect asking_for(5).shortfall == 2
}

test "a room with no chairs is short of all that were requested" {
  expect Plan(Room { ..room_with_chairs([]), requested: 3 }).shortfall == 3
}

test "reserved seats are listed row by row, across the blocks" {
  pair = Block { at: at(700, 500), rows: 2, per_row: 1 }
  blocks = [pair, Block { ..pair, at: at(900, 500) }]
  room = Room { ..bare_room(), lectern: at(400, 150), has_riser: true, riser_height: 20, blocks }
  expect Plan(room).reserved_names() == ["A1", "A2", "B1", "B2"]
}

test "the town hall's A9 has the hands across the speaker's face, so it isn't reserved" {
  plan = Plan(Room { ..Example.town_hall.room(), interpreter: at(450, 75) })
  index = plan.find_seat("A9") else panic("there's no A9")
  expect plan.verdicts[index].reasons == [:speaker_hidden([:interpreter])]
  expect plan.available_count() == 11
}

type Offset = Int where 0 <= it < 15

// A chair every 15° round the middle of the room, each turned to the interpreter there. The limits
// on one glance are as wide as they go, so most of the chairs pass them.
fn in_the_round(offset: Offset) -> Room {
  blocks = List.filled_by(24, step => {
    angle = step * 15 + offset - 180
    turn = F64(angle).to_radians()
    (x, y) = (500.0 - 400.0 * turn.sin(), 500.0 + 400.0 * turn.cos())
    Block { at: at(x.to_int_clamped(), y.to_int_clamped()), rows: 1, per_row: 1, angle }
  })

  limits = Limits { speaker_swing: 90, screen_swing: 90, turn: 90 }
  Room { ..bare_room(), interpreter: at(500, 500), lectern: at(620, 620), blocks, limits }
}

fn distance_from(wall: Wall, place: Point) -> Int {
  match wall {
    :front => place.y
    :back => 1000 - place.y
    :left => place.x
    :right => 1000 - place.x
  }
}

// A seat that's `ahead` of something by that much of its `distance` is within the angle of it.
fn is_within(degrees: Int, ahead: Int, distance: F64) -> Bool {
  F64(ahead) >= distance * F64(degrees).to_radians().cos() - 0.01
}

test "no recommended seat is behind the interpreter, or further round them than the limit" (
  facing: Wall,
  limit: AngleLimit,
  offset: Offset,
) {
  var room = Room { ..in_the_round(offset), facing }
  room.limits.round_interpreter = limit
  plan = Plan(room)
  expect limit < 15 or plan.available_count() > 0
  for verdict in plan.verdicts.filter(it => it.is_recommended()) {
    ahead = distance_from(facing, room.interpreter) - distance_from(facing, verdict.seat.at)
    expect ahead >= 0 and is_within(limit, ahead, verdict.seat.at.distance(room.interpreter))
  }
}

type Start = Int where 0 <= it <= 800

test "no recommended seat is further round the screen than the limit" (
  wall: Wall,
  start: Start,
  facing: Wall,
  limit: AngleLimit,
  offset: Offset,
) {
  screen = Screen { span: Span { wall, start, width: 200 }, bottom: 250 }
  var room = Room { ..in_the_round(offset), facing, screen }
  room.limits.round_screen = limit
  middle = room.point_on(wall, start + 100)
  for verdict in Plan(room).verdicts.filter(it => it.is_recommended()) {
    expect is_within(limit, distance_from(wall, verdict.seat.at), verdict.seat.at.distance(middle))
  }
}
