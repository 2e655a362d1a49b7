import ./examples { Example }
import ./plan { Plan }
import ./room { WallLength }
import ./samples { at, bare_room, the_hall, the_seminar, with_kept }
import ./instructions
import ./wording
import ./panorama

test "the interpreter stops short of the walls" {
  var room = bare_room()
  move_to(edit room, :interpreter, -300, 4000)
  expect room.interpreter == at(40, 960)
}

test "a window slides along the nearest wall, and stops at its end" {
  var room = bare_room()
  piece = add(edit room, :window)
  move_to(edit room, piece, 500, 60)
  expect room.windows[0].span == Span { wall: :front, start: 425, width: 150 }
  move_to(edit room, piece, 1000, 990)
  expect room.windows[0].span == Span { wall: :right, start: 850, width: 150 }
}

test "a second block of chairs goes beside the first" {
  var room = bare_room()
  for _ in 0..3 { _ = add(edit room, :chairs) }
  expect Plan(room).seats.size == 60
}

test "tidying an example moves nothing, wherever the interpreter has room to stand" {
  room = each(Example.empty, Example.town_hall, Example.seminar, Example.ballroom).room()
  corner = each(at(40, 40), at(room.width - 40, room.depth - 40))
  var tidied = Room { ..room, interpreter: corner }
  tidy(edit tidied)
  expect tidied == Room { ..room, interpreter: corner }
}

test "the single seats go up to the number kept, in all the blocks, and no further" {
  expect with_kept(the_hall(singles: 1), ["A4", "A5", "A9"]).requested == 3
  expect with_kept(the_hall(singles: 4), ["A4", "A5", "A9"]).requested == 4
}

test "releasing a seat in any way leaves the other kept, and the single seats as they are" {
  var room = with_kept(the_seminar(singles: 0), ["A1", "B4"])
  b4 = ChairId { block: 0, slot: Slot { row: 1, column: 3 } }
  match each(0..5) {
    0 => set_kept(edit room, b4, false)
    1 => set_taken(edit room, b4, true)
    2 => take_away(edit room, b4)
    3 => room.blocks[0].rows = 1
    else => room.blocks[0].per_row = 3
  }

  expect not tidy(edit room).has_moved_or_cut
  expect room.blocks[0].kept == [Slot { row: 0, column: 0 }] and room.requested == 2
}

test "a file's marks count once each, and only where there's a chair" {
  var room = the_seminar(singles: 0)
  room.blocks[0].kept =
    [(0, 1), (0, 1), (-1, 0), (3, 0)].map(((row, column)) => Slot { row, column })
  tidy(edit room)
  expect room.requested == 1
}

type Few = Int where 0 <= it <= 11
type Step = add(Addition) | remove(Few) | move(Few, i16, i16) | resize(WallLength, WallLength)

test "whatever is done, every piece stays in the room and it can be planned" (steps: List<Step>) {
  var room = Example.seminar.room()
  for step in steps {
    all = pieces(room)
    match step {
      :add(addition) => _ = add(edit room, addition)
      :remove(pick) => remove(edit room, all[pick % all.size])
      :move(pick, x, y) => move_to(edit room, all[pick % all.size], x, y)
      :resize(width, depth) => {
        (room.width, room.depth) = (width, depth)
        tidy(edit room)
      }
    }

    expect pieces(room)
      .map(piece => position(room, piece))
      .all(at => room.has_space_at(at.x, at.y, 0))
    expect room.windows.all(it => it.span.start + it.span.width <= room.length_of(it.span.wall))
  }

  // The page tidies a room after every change, which mustn't move what a spot or a remedy counted
  // on.
  var tidied = copy room
  tidy(edit tidied)
  expect tidied == room

  plan = Plan(room)
  expect plan.seats.size + plan.left_out == room.chair_count()
}

test "any room that a file can hold can be tidied, put into words and pictured" (venue: Room) {
  var room = copy venue
  room.blocks.truncate(3)
  for edit block in room.blocks {
    (block.rows, block.per_row) = (min(block.rows, 3), min(block.per_row, 4))
  }

  tidy(edit room)
  expect not tidy(edit room).has_moved_or_cut
  plan = Plan(room)
  expect instructions.for_venue(plan).size >= 2
  for index, verdict in plan.verdicts {
    expect wording.reasons_for(plan, index).size == verdict.reasons.size
    expect panorama.Camera(room, verdict.seat.at).figures(plan).all(it => it.what != :sitter(index))
  }
}
