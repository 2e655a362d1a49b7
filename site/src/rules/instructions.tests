import ./room { Pillar, Screen, Slot, Span, Wall }
import ./samples { at, bare_room }
import ./wording { Metres }

type Inside = Int where 0 <= it <= 1000
type Few = Int where 0 <= it <= 4

// Reads the row and the place from "The middle of row B is 1.60 m from the left wall, 5.00 m …".
fn read_middle(detail: Str) -> (Text, Int, Int)? {
  words = (try detail.cut_text("The middle of row ").1).split(' ').list()
  (words[0], (try Metres.read(words[2])).units, (try Metres.read(words[8])).units)
}

test "a crew that measures to the middle of a row has its end chairs equally far to each side" (
  block: Block,
  places: [Inside; 4],
  taken_away: List<(Few, Few)>,
) {
  small = Block {
    ..block,
    at: at(places[0], places[1]),
    rows: min(block.rows, 3),
    per_row: min(block.per_row, 5),
    removed: taken_away.map(((row, column)) => Slot { row, column }),
  }

  pillars = [Pillar { at: at(places[2], places[3]), diameter: 200 }]
  plan = Plan(Room { ..bare_room(), pillars, blocks: [small] })
  middles = for_venue(plan).filter_map(instruction => read_middle(instruction.detail))
  expect middles.size == min(plan.seats.size, 1)
  for (letter, x, y) in middles {
    row = plan.seats.filter(seat => seat.name.starts_with(letter)).map(seat => seat.at)
    expect not row.is_empty()
    (one, other) = (row[0], row[row.size - 1])
    expect ((x - one.x) - (other.x - x)).abs() <= 1 and ((y - one.y) - (other.y - y)).abs() <= 1
  }
}

// Someone who faces the back wall to hang a screen has the room's left wall on their right.
test "a screen is measured from a wall, like everything else" {
  (wall, origin) = each(
    (Wall.front, "left wall"),
    (Wall.back, "left wall"),
    (Wall.left, "front"),
    (Wall.right, "front"),
  )

  room = Room { ..bare_room(), screen: Screen { span: Span { wall, start: 120, width: 200 } } }
  expect for_venue(Plan(room)).first_where(it => it.subject == "Screen")?.detail
    == "On the {wall.name} wall, starting 1.20 m from the {origin} and 1.50 m above the floor."
}

test "it's “an 18 cm stage”" {
  expect for_venue(Plan(Room { ..bare_room(), stage_height: 18 }))[1].detail
    .ends_with(", on an 18 cm stage.")
}
