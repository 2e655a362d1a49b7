import ./room { Screen }
import ./samples { at, bare_room, room_with_chairs }

test "what's to the right in the room is to the right in the picture, by its angle" {
  camera = Camera {
    eye: at(500, 500),
    eye_height: 118,
    interpreter: at(500, 100),
    aim: 0.0,
    half_view: 45.0,
  }

  expect camera.place(at(500, 100))?.x == 180.0
  expect (camera.place(at(700, 300))?.x else 0.0).is_near(360.0, 0.001)
  expect camera.place(at(500, 700)) is none

  // There are 4 units to a degree, so a metre at 4 m is a quarter of a radian, or 57.3 units.
  placing = camera.place(at(500, 100)) else panic("it's straight ahead")
  expect placing.y_at(118).is_near(horizon, 0.001)
  expect placing.y_at(218).is_near(horizon - 57.296, 0.001)
}

test "nearer figures come later, and neither the viewer nor those behind are drawn" {
  plan = Plan(room_with_chairs([(500, 500), (500, 400), (500, 600), (480, 300)]))
  expect Camera(plan.room, at(500, 500)).figures(plan).map(figure => figure.what)
    == [:speaker, :interpreter, :lectern, :sitter(3), :sitter(1)]
}

test "the interpreter is always in the picture" (eye: Point, lectern: Point, span: Span) {
  room = Room { ..bare_room(), lectern, screen: Screen { span } }
  if eye != room.interpreter {
    expect 0.0 < (Camera(room, eye).place(room.interpreter)?.x else 0.0) < picture_width
  }
}

test "the whole signing space is in the picture, from any chair that leaves room for it" (
  venue: Room,
  across: i8,
  along: i8,
  spread: u8,
) {
  times = 1 + Int(spread) % 8
  room = Room { ..venue, interpreter: at(2500, 2500) }
  eye = at(2500 + times * Int(across), 2500 + times * Int(along))
  if eye.distance(room.interpreter) < 61.0 { return }

  placing = Camera(room, eye).place(room.interpreter) else panic("the interpreter isn't drawn")
  reach = 40.0 * placing.scale
  expect reach <= placing.x <= picture_width - reach
  expect 0.0 <= placing.y_at(bodies.interpreter(room).top)
  expect placing.y_at(bodies.interpreter_waist(room)) <= picture_height
}
