// Lets a press on a seat's control come in the middle of an entry. The browser would end the entry
// as the press began, and by its end the control might have moved, or be another seat's. So the
// control calls `hold` at `on.mousedown`, which a tap sends too, and awaits `finish` once it's
// been clicked.
import browser

pub fn is_under_way() -> Bool {
  not Window.find("input:not([type=checkbox]):focus", "").is_empty()
}

pub fn hold(event: PointerEvent) {
  if is_under_way() { event.prevent_default() }
}

pub fn finish() {
  if not is_under_way() { return }
  if document.active_element?.as<HTMLElement>() is some(field) { field.blur() }
  await next_draw()
}
