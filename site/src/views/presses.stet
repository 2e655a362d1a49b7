// What a press does when it comes in the middle of an entry, or is half of a double click.
//
// The browser would end an entry as a press began, and by the end of the press a seat's control
// might have moved, or be another seat's. So any control that acts on a seat has to be a SeatButton
// or a SeatSwitch. They hold the entry back until they've been clicked, then end it, and then run
// the handler that they had when they were pressed.
import browser
import ./fields { Switch }

// A switch counts as soon as it's flipped, so it's never in the middle of an entry.
type Focus = entry | switch | elsewhere

fn focus() -> Focus {
  if Window.find("input:focus", "").is_empty() { return :elsewhere }
  if Window.find("[type=checkbox]:focus", "").is_empty() { :entry } else { :switch }
}

// This is for `on.mousedown`, which a tap sends too.
fn hold_entry(event: PointerEvent) {
  if focus() == :entry { event.prevent_default() }
}

fn end_entry() {
  if focus() != :entry { return }
  if document.active_element?.as<HTMLElement>() is some(field) { field.blur() }
  await next_draw()
}

// When a button removes something, the next thing moves under the pointer, and the second half of a
// double click would remove that too.
pub fn is_second_click(click: PointerEvent) -> Bool { click.click_count > 1 }

// One that `removes` something takes only the first half of a double click.
pub view SeatButton(children: view(), on.press, removes: Bool = false, ...button) {
  fn press(click: PointerEvent) {
    if removes and is_second_click(click) { return }
    await end_entry()
    await on.press()
  }

  <button on.mousedown={hold_entry(event)} on.click={await press(event)} ...>children()</button>
}

pub view SeatSwitch(label: Str, is_on: Bool, on.change: Bool) {
  fn flip(is_wanted: Bool) {
    await end_entry()
    await on.change(is_wanted)
  }

  // A click on the words would focus the switch, and so end an entry, before the switch changed.
  fn click_words(click: PointerEvent) {
    if not click.target_is_self or focus() != :entry { return }
    click.prevent_default()
    await flip(not is_on)
  }

  <Switch
    label={label}
    is_on={is_on}
    role="presentation"
    on.mousedown={hold_entry(event)}
    on.click={await click_words(event)}
    on.change={await flip(value)}
  />
}

// A mouse's press on a piece moves the focus there, which ends any entry, but a finger's or a pen's
// doesn't. This does it for them. It takes the focus from a switch too, which would otherwise lose
// it when the press closed another piece's fields.
pub fn focus_by_touch(label: Str, event: PointerEvent) {
  if (event.touch or event.pen) and focus() != :elsewhere {
    Window.focus_match("[aria-label='{label}']", 0)
  }
}
