// Starts from an example, or keeps a room in a file, to use again or to send to a colleague.
import browser
import icons { Icon }
import json
import uploads
import widgets/dialog
import widgets/menus
import widgets/toasts
import ../planner
import ../rules/examples { Example }
import ../rules/room { Room, most_chairs }
import ../selection

// The room that was chosen by New or Open, while the page asks about the one that it would replace.
var waiting: Room? = none

// Undo doesn't outlast a reload, so it isn't enough to protect the coordinator's work.
fn choose(room: Room) {
  if planner.is_own_work { @waiting = room } else { switch_to(room) }
}

fn switch_to(room: Room) {
  @waiting = none
  planner.change(it => it = copy room)
  selection.reset()
  if planner.can_undo { toasts.show("Undo brings back the last room.") }
}

action open_file(file: File) {
  restart if running

  text = await Files.read_text(file)
  if json.try_decode<Room>(text else "") is some(room) and room.chair_count() <= most_chairs {
    choose(room)
  } else {
    toasts.show("That file isn’t a room that this page saved.", kind: :error)
  }
}

fn save_file() {
  name = if planner.room.name.is_blank() { "Room" } else { planner.room.name }
  Files.download(File([json.encode(planner.room)], "{name}.json"))
}

pub view RoomFiles() {
  <menus.Menu class="ghost" aria-label="New">
    view label() {
      <Icon name={icons.file_plus}/><span class="wide-only">"New"</span>
    }
    for example in Example.all {
      <menus.MenuItem on.click={choose(example.room())}>{example.label}</menus.MenuItem>
    }
  </menus.Menu>
  <uploads.FileButton
    class="ghost"
    aria-label="Open"
    accept=".json,application/json"
    multiple={false}
    on.files={for file in value { open_file(file) }}
  >
    <Icon name={icons.folder_open}/><span class="wide-only">"Open"</span>
  </uploads.FileButton>
  <button class="ghost" aria-label="Save" on.click={save_file()}>
    <Icon name={icons.download}/><span class="wide-only">"Save"</span>
  </button>
}

pub view ReplaceQuestion() {
  next = @waiting else return
  title = if planner.room.name.is_blank() {
    "Replace this room?"
  } else {
    "Replace “{planner.room.name}”?"
  }

  <dialog.AlertDialog class="stack question" aria-label={title} on.close={@waiting = none}>
    <h2>{title}</h2>
    <p>"This browser keeps only one room. Undo can bring this one back, but not after a reload."</p>
    <footer class="row">
      <button class="end" on.click={@waiting = none}>"Cancel"</button>
      <button class="danger" on.click={switch_to(next)}>"Replace it"</button>
      <button
        class="primary"
        autofocus
        on.click={
          save_file()
          switch_to(next)
        }
      >
        "Save to a file and go on"
      </button>
    </footer>
  </dialog.AlertDialog>
}
