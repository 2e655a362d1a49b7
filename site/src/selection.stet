// The piece that's being edited, and the seat that's being looked at.
import ./planner
import ./rules/editing { Piece }

var chosen_piece: Piece? = :interpreter
var chosen_seat: Text? = none

// An undo may have taken away what was chosen.
pub live piece: Piece? = editing.pieces(planner.room).first_where(it => it == @chosen_piece)

// Until a seat is chosen, the page shows the first that's reserved, or else the first of all.
pub live seat: Size? = find_seat()

fn find_seat() -> Size? {
  plan = planner.plan
  if @chosen_seat is some(name) and plan.find_seat(name) is some(index) { return index }
  if plan.seats.is_empty() { none } else { plan.reserved.first() else 0 }
}

pub fn select(choice: Piece?) { @chosen_piece = choice }

pub fn inspect(name: Str) { @chosen_seat = name }

pub fn remove(unwanted: Piece) {
  if not unwanted.can_be_removed() { return }
  planner.change(it => editing.remove(edit it, unwanted))
  @chosen_piece = none
}

pub fn add(addition: editing.Addition) {
  var added: Piece? = none
  planner.change(it => added = editing.add(edit it, addition))
  @chosen_piece = added
}

pub fn step(offset: Int) {
  (current, seats) = (@seat else return, planner.plan.seats)
  inspect(seats[(current + offset).floor_mod(seats.size)].name)
}

pub fn reset() { (@chosen_piece, @chosen_seat) = (:interpreter, none) }
