import ./editing
import ./room { Wall, WallLength }
import ./samples { at, bare_room }

test "with room to spare, labels go under their people and pins on their spots" {
  room = Room { ..bare_room(), interpreter: at(300, 100) }
  Labels { speaker, interpreter } = for_people(room)
  expect (speaker.x, speaker.y, interpreter.x, interpreter.y) == (600, 191, 300, 166)
  expect for_pins(room, [at(800, 100), at(800, 200)]).map(pin => (pin.x, pin.y))
    == [(800, 100), (800, 200)]
}

type Step = Int where -8 <= it <= 8

fn are_apart(a: Patch, b: Patch) -> Bool {
  a.x + a.across <= b.x - b.across
    or b.x + b.across <= a.x - a.across
    or a.y + a.down <= b.y - b.down
    or b.y + b.down <= a.y - a.down
}

test "however crowded, no label or pin covers another or a person, or leaves the room" (
  walls: [WallLength; 2],
  lectern: Point,
  facing: Wall,
  steps: [(Step, Step); 4],
) {
  var room = Room { ..bare_room(), width: walls[0], depth: walls[1], lectern, facing }
  editing.tidy(edit room)
  near =
    steps.map(((x, y)) => room.nearest_inside(room.lectern.x + 25 * x, room.lectern.y + 25 * y, 40))
  room.interpreter = near[0]
  labels = for_people(room)
  placed = for_pins(room, near[1..]) + [labels.speaker, labels.interpreter]
  for index, patch in placed {
    expect room.has_space_at(patch.x, patch.y, 0)
    expect (figures_of(room) + placed[..index]).all(other => are_apart(patch, other))
  }
}
