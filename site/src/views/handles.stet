// Moves the pieces of the plan, by pointer or by keyboard.
import browser
import ../planner
import ../rules/editing { Piece }
import ../rules/measures { Point }
import ../rules/wording
import ../selection
import ./presses
import ./shapes

const snap = 5
const long_step = 50

// A press that ends fewer pixels than this from where it began is a click.
const click_slack = 4.0

// `from` is where the piece was, and `x` and `y` are where the pointer was in the window.
data Press { piece: Piece, pointer: Int, from: Point, x: F64, y: F64 }

var press: Press? = none

// The frame would take this press as the start of a pan. It has to hear a finger's, though, which
// may be the start of a pinch.
pub fn keep_from_frame(event: PointerEvent) {
  if not event.touch { event.stop_propagation() }
}

// A second finger is for pinching. One on a block is more likely to be scrolling, unless the block
// has been picked.
fn press_piece(piece: Piece, event: PointerEvent) {
  if event.touch {
    is_first = browser.event_of(event.handle)?.as<browser.PointerEvent>()?.is_primary == true
    if not is_first or (piece is :block(_) and selection.piece != piece) { return }
  }

  selection.select(piece)
  grab(piece, event)
}

pub fn grab(piece: Piece, event: PointerEvent) {
  keep_from_frame(event)
  if event.button != 0 or (planner.is_dragging and @press?.pointer != event.id) { return }
  planner.start_drag(piece)
  from = editing.position(planner.room, piece)
  @press = Press { piece, pointer: event.id, from, x: event.client_x, y: event.client_y }
}

fn follow(event: browser.PointerEvent) {
  held = @press else return
  if held.pointer != event.pointer_id or not planner.is_dragging { return }

  // Otherwise the frame would pan after a finger.
  event.stop_propagation()
  (across, down) = (event.client_x - held.x, event.client_y - held.y)
  if across.hypot(down) < click_slack {
    planner.drag_to(none)
    return
  }

  (width, height) = shapes.drawing_size(planner.room)
  frame = document.get_element_by_id("plan")?.get_bounding_client_rect() else return
  scale = max(F64(width) / frame.width, F64(height) / frame.height)
  planner.drag_to((snapped(held.from.x, across * scale), snapped(held.from.y, down * scale)))
  selection.select(held.piece)
}

fn snapped(from: Int, moved: F64) -> Int {
  ((F64(from) + moved) / F64(snap)).round().to_int_clamped(-10_000, 10_000) * snap
}

// A chair that's dragged into a wall is left off the plan, and loses its hold on the pointer. So
// it's the window that listens.
task follow_anywhere {
  run while planner.is_dragging

  window.on_pointermove(event => follow(event), capture: true)
  window.on_pointercancel(_ => planner.cancel_drag())

  // A second finger makes it a pinch.
  window.on_pointerdown(event => if not event.is_primary { planner.cancel_drag() }, capture: true)
  await Window.wait_for(["pointerup"])
  @press = none
  planner.drop_piece()
}

fn press_key(piece: Piece, event: KeyEvent) {
  step = if event.shift { long_step } else { snap }
  match event.key {
    "ArrowLeft" => nudge(piece, -step, 0)
    "ArrowRight" => nudge(piece, step, 0)
    "ArrowUp" => nudge(piece, 0, -step)
    "ArrowDown" => nudge(piece, 0, step)
    // The next piece of its kind inherits the focus, and a key that's held would remove that too.
    "Delete" | "Backspace" => if not event.repeat { selection.remove(piece) }
    "Enter" | " " => selection.select(piece)
    else => return
  }

  event.prevent_default()
  event.stop_propagation()
}

fn nudge(piece: Piece, across: Int, down: Int) {
  selection.select(piece)
  planner.cancel_drag()
  from = editing.position(planner.room, piece)
  planner.move(piece, from.x + across, from.y + down)
}

// An element that has an `on.pointermove` beside its `on.pointerdown` keeps the pointer until it's
// let go, so nothing that a drag passes over hears it. There's nothing for the handler to do, since
// `follow_anywhere` hears the moves.
pub fn keep_pointer() {}

// An entry is ended at `on.pointerover`, since the press closes its field and starts a drag.
// Browsers ignore `touch-action` inside an <svg>, so a touch is kept from scrolling by its event.
pub view Handle(piece: Piece, children: view()) {
  label = "Move {wording.piece_name(piece)}"

  <g
    class="handle"
    class.selected={selection.piece == piece}
    role="button"
    tabindex="0"
    aria-label={label}
    on.pointerover={presses.focus_by_touch(label, event)}
    on.pointerdown={press_piece(piece, event)}
    on.pointermove={keep_pointer()}
    on.touchstart={if planner.is_dragging { event.prevent_default() }}
    on.click={selection.select(piece)}
    on.keydown={press_key(piece, event)}
  >
    children()
  </g>
}
