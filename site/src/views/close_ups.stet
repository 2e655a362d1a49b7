// Makes sure that the names of the seats that are given out can be read on paper.
import ../rules/labels { Patch }
import ../rules/measures { Point }
import ../rules/plan { Plan }
import ../rules/seating { Seat }
import ./shapes

// These are in millimetres on A4. The smallest name is 6 points.
const smallest_name = 2.12
const sheet_width = 165.0
const shortest_drawing = 95.0
const tallest_drawing = 128.0

// A close-up has this many millimetres to a centimetre, which makes most names 9 points. The rest
// are in centimetres of the room: how far apart its seats can be, and the floor that's shown round
// them.
const scale = 0.17
const widest = 810
const deepest = 1100
const border = 80

fn given_out(plan: Plan) -> List<Seat> {
  var seats = List<Seat>()
  for index, seat in plan.seats {
    if plan.status_of(index).is_given_out() { seats.push(seat) }
  }

  seats
}

// Returns how many millimetres high the drawing of the whole room has to be for the names to be
// read, or none if that wouldn't fit the sheet.
fn readable_height(plan: Plan) -> F64? {
  least = given_out(plan).map(shapes.name_size).min() else return 0.0
  (width, height) = shapes.drawing_size(plan.room)
  needed = smallest_name / F64(least)
  if F64(width) * needed > sheet_width or F64(height) * needed > tallest_drawing { return none }
  F64(height) * needed
}

// The drawing of the whole room may shrink to this many millimetres, to make room for the words.
pub fn least_height(plan: Plan) -> F64 { max(shortest_drawing, readable_height(plan) else 0.0) }

// Returns the parts of the room that need a close-up, in the order of their first seats.
pub fn frames(plan: Plan) -> List<Patch> {
  if readable_height(plan) is none { cover(given_out(plan).map(seat => seat.at)) } else { [] }
}

fn cover(places: [Point]) -> List<Patch> {
  (xs, ys) = (places.map(at => Int(at.x)), places.map(at => Int(at.y)))
  (columns, rows) = (bands(xs, widest), bands(ys, deepest))
  var cells = Map<(Int, Int), List<Point>>()
  for index, at in places {
    cells.get_or_insert((rows[index], columns[index]), []).push(at)
  }

  cells.values().map(cell => frame_round(cell))
}

// Cuts the values' range into the fewest equal bands that are narrow enough, and returns each
// one's.
fn bands(values: [Int], most: Int) -> List<Int> {
  (low, high) = range_of(values)
  length = high - low + 1
  values.map(value => (value - low) * length.ceil_div(most) / length)
}

fn frame_round(places: [Point]) -> Patch {
  (left, right) = range_of(places.map(at => Int(at.x)))
  (top, bottom) = range_of(places.map(at => Int(at.y)))
  (across, down) = ((right - left) / 2 + border, (bottom - top) / 2 + border)
  Patch { x: (left + right) / 2, y: (top + bottom) / 2, across, down }
}

fn range_of(values: [Int]) -> (Int, Int) {
  (values.min() else panic("no seats"), values.max() else panic("no seats"))
}

// Shows on the drawing of the whole room where each close-up is.
pub view Outlines(frames: [Patch]) {
  for index, frame in frames key index {
    <g class="outline" transform="translate({frame.x} {frame.y + frame.down})">
      <rect x={-frame.across} y={-2 * frame.down} width={2 * frame.across} height={2 * frame.down}/>
      <text dy="0.8em">{index + 1}</text>
    </g>
  }
}

pub view CloseUps(plan: Plan, frames: [Patch]) {
  for number, frame in frames key number {
    (width, height) = (2 * frame.across, 2 * frame.down)
    <figure>
      <figcaption>"Close-up {number + 1}"</figcaption>
      <svg
        viewBox="{frame.x - frame.across} {frame.y - frame.down} {width} {height}"
        style.width="{(F64(width) * scale).round_to(1)}mm"
        role="img"
        aria-label="Close-up {number + 1}"
      >
        <shapes.Floor room={plan.room}/>
        for index, seat in plan.seats {
          is_in_sight = (seat.at.x - frame.x).abs() < frame.across + 30
            and (seat.at.y - frame.y).abs() < frame.down + 30
          if is_in_sight {
            <shapes.Chair seat={seat} status={plan.status_of(index)}/>
          }
        }
        for index, pillar in plan.room.pillars key index {
          <shapes.PillarShape pillar={pillar} number={index + 1}/>
        }
      </svg>
    </figure>
  }
}
