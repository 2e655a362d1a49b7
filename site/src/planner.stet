// The room that's being planned, which is saved in the browser, and its history.
import storage
import extra/undo
import widgets/toasts
import ./rules/editing { Piece }
import ./rules/examples { Example }
import ./rules/plan { Plan }
import ./rules/room { Room, most_chairs }
import ./rules/wording

// A drag is only the place where its piece would be dropped. So one that's interrupted changes
// nothing, and it doesn't matter how it got there.
data Drag { piece: Piece, to: (Int, Int)? = none }

var drag: Drag? = none
var history = undo.History<Room>.new(max_steps: 200)

// Only `:unsent` outlasts a crash. Until it has a room, the page shows any that an earlier version
// left in `:local`.
live inherited = storage.slot("room", Example.town_hall.room())

live saved =
  storage.slot("room", @inherited.value, area: :unsent, on.outside_change: forget_own_work())

pub live room = draft()
pub live is_dragging = @drag is not none
pub live plan = Plan(@room)
pub live can_undo = @history.can_undo()
pub live can_redo = @history.can_redo()

// This is true while another room stands in for a saved one that can't be read.
pub live is_substitute = @saved.is_unreadable or (@saved.found is none and @inherited.is_unreadable)

// Anything but an untouched example is the coordinator's work. A drag in progress doesn't count.
pub live is_own_work = Example.all.all(example => example.room() != @saved.value)

fn draft() -> Room {
  var shown = copy @saved.value
  if @drag is some(held) and held.to is some((x, y)) {
    editing.move_to(edit shown, held.piece, x, y)
  }

  shown
}

// Makes a change as one step that can be undone, and says if anything had to give way to it.
pub fn change(make_change: fn(edit Room)) {
  var changed = copy @saved.value
  make_change(edit changed)
  fitting = editing.tidy(edit changed)
  var notices = fitting.cuts.map(wording.cut_notice)
  if fitting.has_moved_or_cut { notices.insert(0, wording.moved_notice) }
  save(changed, notices)
}

// The same for a drop or an arrow key. A piece that's moved is expected to stop at the walls, so
// only a cut gets a notice.
pub fn move(piece: Piece, x: Int, y: Int) {
  var changed = copy @saved.value
  fitting = editing.move_to(edit changed, piece, x, y)
  save(changed, fitting.cuts.map(wording.cut_notice))
}

// The notices are only shown if the room is saved.
fn save(take changed: Room, notices: [Text]) {
  cancel_drag()
  if changed.chair_count() > most_chairs {
    toasts.show("A plan can have up to {most_chairs.with_commas()} chairs.", kind: :warning)
  } else if changed != @saved.value {
    @history.record(@saved.value)
    @saved.set(changed)
    for notice in notices { toasts.show(notice, kind: :warning) }
  }
}

pub fn undo() {
  cancel_drag()
  var earlier = copy @saved.value
  if @history.undo(edit earlier) { @saved.set(earlier) }
}

pub fn redo() {
  cancel_drag()
  var later = copy @saved.value
  if @history.redo(edit later) { @saved.set(later) }
}

pub fn start_drag(piece: Piece) { @drag = Drag { piece } }

// With none, the piece is back where it began.
pub fn drag_to(place: (Int, Int)?) {
  if edit @drag is some(held) { held.to = place }
}

pub fn drop_piece() {
  dropped = @drag.take() else return
  if dropped.to is some((x, y)) { move(dropped.piece, x, y) }
}

pub fn cancel_drag() { @drag = none }

// After another tab has changed the room, an undo or a drop here would erase its work.
fn forget_own_work() {
  cancel_drag()
  @history.clear()
}
