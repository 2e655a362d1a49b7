// The room that's being planned, which is saved in the browser, and its history.
import storage
import extra/undo
import widgets/toasts
import ./rules/editing
import ./rules/examples { Example }
import ./rules/plan { Plan }
import ./rules/room { Room, most_chairs }

var history = undo.History<Room>.new(max_steps: 200)

// Undoing after another tab's change would erase that tab's work.
live saved = storage.slot("room", Example.town_hall.room(), on.outside_change: @history.clear())

pub live room = @saved.value
pub live plan = Plan(@room)
pub live can_undo = @history.can_undo()
pub live can_redo = @history.can_redo()

// Makes a change as one step that can be undone.
pub fn change(make_change: fn(edit Room)) {
  var changed = copy @saved.value
  make_change(edit changed)
  editing.fit(edit changed)
  if changed.chair_count() > most_chairs {
    toasts.show("A plan can have up to {most_chairs.with_commas()} chairs.", kind: :warning)
  } else if changed != @saved.value {
    @history.record(@saved.value)
    @saved.set(changed)
  }
}

pub fn undo() {
  var earlier = copy @saved.value
  if @history.undo(edit earlier) { @saved.set(earlier) }
}

pub fn redo() {
  var later = copy @saved.value
  if @history.redo(edit later) { @saved.set(later) }
}
