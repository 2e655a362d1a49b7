// A press that's made in the middle of an entry, which can change what the page shows.
import test_tabs { BrowserTab, css }
import ./page_helpers { click_seat, open_with, read_text, saved_room }
import ./rules/editing
import ./rules/plan { Plan }
import ./rules/room { Room, Slot }
import ./rules/samples { at, the_hall, with_kept }

with test_tabs

fn press(tab: BrowserTab, target: Str, is_finger: Bool) {
  if is_finger { tab.tap(target) } else { tab.click(target) }
}

// The card shows A4 only because it's the first that's reserved, and the entry reserves A3.
fn ask_for_four() -> BrowserTab {
  tab = open_with(the_hall(singles: 2))
  expect read_text(tab, "#seat h2") == "Seat A4"
  tab.type("Single seats", "4")
  tab
}

test "the seat that's kept is the one that the card showed" {
  tab = ask_for_four()
  press(tab, "Keep this seat", each(false, true))
  expect read_text(tab, "#reserved li") == "A3|A4 kept|A5|A6"
  expect read_text(tab, "#plan .chair:has(.padlock)") == "A4"
  expect read_text(tab, "#seat h2") == "Seat A4" and tab.is_checked("Keep this seat")
}

test "the seat that's marked as taken is the one that the card showed" {
  tab = ask_for_four()
  press(tab, "Taken by someone else", each(false, true))
  expect read_text(tab, "#plan .chair.taken") == "A4"
  expect read_text(tab, "#reserved li") == "A3|A5|A6|C7"
}

test "the chair that's taken away is the one that the card showed" {
  tab = ask_for_four()
  press(tab, "Take this chair away", each(false, true))
  expect tab.count(css("#plan [data-seat=A4]")) == 0 and tab.count(css("#plan .chair")) == 59
  expect read_text(tab, "#reserved li") == "A3|A5|A6|B3"
}

// Each one disturbs the card in its own way.
table Entry  | piece: Str      | field: Str        | text: Str {
  reordering | "Lectern"       | "Single seats"    | "4"   // Another seat is the first reserved.
  shifting   | "Lectern"       | "Single seats"    | "12"  // The list above the card grows.
  renaming   | "Chair block 1" | "Chairs in a row" | "7"   // A9 becomes A10.
  rejecting  | "Lectern"       | "From left wall"  | "9"
  removing   | "Chair block 2" | "Chairs in a row" | "2"
}

fn Entry.applied_to(self, room: Room) -> Room {
  var changed = copy room
  match self {
    :reordering => changed.requested = 4
    :shifting => changed.requested = 12
    :renaming => changed.blocks[0].per_row = 7
    :rejecting => changed.lectern.x = 900
    :removing => changed.blocks[1].per_row = 2
  }

  editing.tidy(edit changed)
  changed
}

table Control | label: Str {
  keep        | "Keep this seat"
  mark        | "Taken by someone else"
  take_away   | "Take this chair away"
}

test "whatever an entry does to the card, it counts, and then the press acts on the chair shown" {
  set_time_limit(5m)
  (entry, is_finger) = (Entry.all[each(0..Entry.all.size)], each(false, true))
  room = the_hall(singles: 2)
  tab = open_with(room)
  for control in Control.all {
    tab.reload()
    if entry is :renaming | :removing { click_seat(tab, "A9") }
    seat = Plan(room).seats.first_where(it => "Seat {it.name}" == read_text(tab, "#seat h2"))
      else panic("the card shows no seat")
    tab.click(entry.piece)
    tab.type(entry.field, entry.text)
    press(tab, control.label, is_finger)

    var expected = entry.applied_to(room)
    match control {
      :keep => expected.blocks[seat.chair.block].kept = [seat.chair.slot]
      :mark => expected.blocks[seat.chair.block].taken = [seat.chair.slot]
      :take_away => expected.blocks[seat.chair.block].removed = [seat.chair.slot]
    }

    editing.tidy(edit expected)
    expect saved_room(tab) == expected
    is_marked = control == :mark and entry != :removing
    expect tab.is_checked("Taken by someone else") == is_marked
    if entry == :renaming and control != :take_away {
      expect read_text(tab, "#seat h2") == "Seat A10"
    }

    // They're two steps, unless the entry left no chair to act on.
    if entry != :removing { tab.click("Undo") }
    expect saved_room(tab) == entry.applied_to(room)
    tab.click("Undo")
  }
}

test "a press on a switch itself does the same as one on its words" {
  tab = ask_for_four()
  press(tab, css("#seat label:last-child:not(.row *) input"), each(false, true))
  expect read_text(tab, "#reserved li") == "A3|A4 kept|A5|A6" and tab.is_checked("Keep this seat")
}

test "a press on a switch's words does the same as one on the switch" {
  tab = ask_for_four()
  press(tab, css("#seat label", text: "Keep this seat"), each(false, true))
  expect read_text(tab, "#reserved li") == "A3|A4 kept|A5|A6" and tab.is_checked("Keep this seat")
}

test "the card's arrows go on from the seat that it showed" {
  tab = ask_for_four()
  (arrow, name) = each(("Previous seat", "A3"), ("Next seat", "A5"))
  press(tab, arrow, each(false, true))
  expect read_text(tab, "#seat h2") == "Seat {name}" and saved_room(tab).requested == 4
}

// With the interpreter in the lectern, no seat passes. The entry passes A10's name to A9's chair.
test "the seat that's released is the one that its button named" {
  tab = open_with(Room { ..with_kept(the_hall(), ["A9", "A10"]), interpreter: at(375, 125) })
  tab.click("Chair block 1")
  tab.type("Chairs in a row", "7")
  press(tab, "Release A10", each(false, true))
  expect saved_room(tab).blocks[0].per_row == 7
  expect saved_room(tab).blocks[1].kept == [Slot { row: 0, column: 2 }]
}

test "an entry that's turned down doesn't stop the press, and leaves nothing to undo" {
  tab = open_with(the_hall(singles: 2))
  tab.type("Single seats", "9000")
  press(tab, "Keep this seat", each(false, true))
  expect tab.is_visible("Enter 1 to 1000.") and tab.value("Single seats") == "2"
  expect read_text(tab, "#reserved li") == "A4 kept|A5"
  tab.click("Undo")
  expect saved_room(tab) == the_hall(singles: 2) and tab.is_disabled("Undo")
}

test "a switch isn't an entry, so it keeps the focus when it's worked by the keyboard" {
  tab = open_with(the_hall(singles: 2))
  tab.press_in("Keep this seat", "space")
  expect tab.is_checked("Keep this seat") and tab.is_focused("Keep this seat")
}
