// Places the plan's labels and pins, so that none hides another. They grow with the room while the
// people don't, so in a large room they have to stand off from what they name.
import ./bodies { lectern_radius, signing_radius }
import ./measures { Point }
import ./room { Room }

pub const arrow_length = 15

// A rectangle on the plan, given by its middle and how far it reaches across and down from there.
pub data Patch { x: Int, y: Int, across: Int, down: Int }

pub data Labels { speaker: Patch, interpreter: Patch }

// Labels grow with the room, so that they stay the same size on the page.
pub fn text_size(room: Room) -> Int { max(12, max(room.width, room.depth) / 56) }

// The widths allow for a broad font.
pub fn for_people(room: Room) -> Labels {
  (size, figures) = (text_size(room), figures_of(room))
  speaker = beside(figures[0], under(figures[0], size * 9 / 4, size * 2 / 3), figures, room)
  wanted = under(figures[1], size * 3, size * 2 / 3)
  Labels { speaker, interpreter: beside(figures[1], wanted, figures + [speaker], room) }
}

// Each pin is on its spot, or else as near as it can be.
pub fn for_pins(room: Room, spots: [Point]) -> List<Patch> {
  (labels, radius) = (for_people(room), text_size(room) * 6 / 5)
  var placed = figures_of(room) + [labels.speaker, labels.interpreter]
  for spot in spots {
    wanted = Patch { x: spot.x, y: spot.y, across: radius, down: radius }
    placed.push(beside(Patch { ..wanted, across: 0, down: 0 }, wanted, placed, room))
  }

  placed[placed.size - spots.size..]
}

// Returns the speaker with the lectern, and then the interpreter.
fn figures_of(room: Room) -> List<Patch> {
  (lectern, speaker) = (room.lectern, bodies.speaker(room).at)
  reach = signing_radius + arrow_length
  [
    Patch {
      x: (lectern.x + speaker.x) / 2,
      y: (lectern.y + speaker.y) / 2,
      across: (lectern.x - speaker.x).abs() / 2 + lectern_radius,
      down: (lectern.y - speaker.y).abs() / 2 + lectern_radius,
    },
    Patch { x: room.interpreter.x, y: room.interpreter.y, across: reach, down: reach },
  ]
}

fn under(figure: Patch, across: Int, down: Int) -> Patch {
  Patch { x: figure.x, y: figure.y + figure.down + down, across, down }
}

// Moves `wanted` clear of the others, keeping it in the room and as near to its owner as it can be.
// The nearest such place lines up with their edges, and there's always one past the last of them.
fn beside(owner: Patch, wanted: Patch, others: [Patch], room: Room) -> Patch {
  var xs: List<Int> = [wanted.x, owner.x], ys: List<Int> = [wanted.y, owner.y]
  for other in others {
    xs.extend([-1, 1].map(side => other.x + side * (other.across + wanted.across)))
    ys.extend([-1, 1].map(side => other.y + side * (other.down + wanted.down)))
  }

  clear = xs
    .flat_map(x => ys.map(y => Patch { ..wanted, x, y }))
    .filter(patch => not others.any(other => patch.overlaps(other)))
  clear.min_by(patch => {
    moved = (patch.x - wanted.x).pow(2) + (patch.y - wanted.y).pow(2)
    (not room.has_space_at(patch.x, patch.y, 0), patch.squared_gap(owner), moved)
  }) else panic("nowhere is clear")
}

fn Patch.overlaps(self, other: Patch) -> Bool {
  (@x - other.x).abs() < @across + other.across and (@y - other.y).abs() < @down + other.down
}

fn Patch.squared_gap(self, other: Patch) -> Int {
  max(0, (@x - other.x).abs() - @across - other.across).pow(2)
    + max(0, (@y - other.y).abs() - @down - other.down).pow(2)
}
