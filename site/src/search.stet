// Tries the standing spots in the background, whenever the room changes.
import ./planner
import ./rules/measures { Point }
import ./rules/room { Room }
import ./rules/seating
import ./rules/spots { Spot }

// This many seats are judged between two chances for the page to respond.
const seats_in_a_turn = 3000

data Finished { question: Room, tried: List<Spot> }

var finished: Finished? = none

live question = spots.question_for(planner.room)

// This is none during a search, since an answer for an earlier room would mislead.
pub live tried: List<Spot>? = if @finished is some(last) and last.question == @question {
  last.tried
} else {
  none
}

pub live suggested = spots.suggest(@tried else [], planner.room)

task try_every_spot {
  restart on @question

  // More changes are likely to follow, as during a drag.
  await sleep(150ms)
  room = copy @question
  (seats, kept) = (seating.set_out(room).seats, seating.kept_chairs(room))
  var results = List<Spot>()
  for batch in spots.candidates(room, seats).chunks(1 + seats_in_a_turn / (1 + seats.size)) {
    for at in batch { results.push(spots.try_spot(room, seats, kept, at)) }
    await sleep(1ms)
  }

  @finished = Finished { question: room, tried: results }
}

pub fn stand_at(at: Point) { planner.change(it => it.interpreter = at) }
