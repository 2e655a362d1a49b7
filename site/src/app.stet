// The page's frame. The room is described on the left, drawn in the middle and judged on the right.
import icons { Icon }
import widgets/shortcuts
import widgets/toasts
import widgets/tooltips
import ./planner
import ./selection
import ./views/board { Board }
import ./views/help { Help }
import ./views/printout { Printout }
import ./views/remedy_card { RemedyCard }
import ./views/reserve_card { ReserveCard }
import ./views/room_files { ReplaceQuestion, RoomFiles }
import ./views/seat_card { SeatCard }
import ./views/setup { Setup }

type Shortcut = undo | redo | let_go

const commands = [
  shortcuts.Command { id: Shortcut.undo, label: "Undo", keys: "mod+z" },
  shortcuts.Command { id: Shortcut.redo, label: "Redo", keys: "mod+shift+z" },
  shortcuts.Command { id: Shortcut.let_go, label: "Let go", keys: "escape" },
]

fn run(shortcut: Shortcut) {
  match shortcut {
    :undo => planner.undo()
    :redo => planner.redo()
    :let_go => if planner.is_dragging { planner.cancel_drag() } else { selection.select(none) }
  }
}

view Page() {
  var listener = shortcuts.Listener()

  <div class="app" on.keydown={if @listener.press(event, commands) is some(id) { run(id) }}>
    <header class="top">
      <hgroup>
        <h1><Icon name={icons.hand}/>"Where the Interpreter Stands"</h1>
        <p>
          "Find the seats that take in the interpreter’s hands, the speaker and the screen at a glance."
        </p>
      </hgroup>
      <div class="row actions">
        <RoomFiles/>
        <button
          class="ghost icon"
          aria-label="Undo"
          data-tip="Undo"
          disabled={not planner.can_undo}
          on.click={planner.undo()}
        >
          <Icon name={icons.undo_2}/>
        </button>
        <button
          class="ghost icon"
          aria-label="Redo"
          data-tip="Redo"
          disabled={not planner.can_redo}
          on.click={planner.redo()}
        >
          <Icon name={icons.redo_2}/>
        </button>
        <Help/>
        <button class="primary" on.click={printout.open()}>
          <Icon name={icons.printer}/>"Print plan"
        </button>
      </div>
    </header>
    <main class="workspace">
      <Setup/>
      <Board/>
      <div class="findings"><ReserveCard/><SeatCard/><RemedyCard/></div>
    </main>
    <ReplaceQuestion/>
    <Printout/>
    <toasts.ToastList/>
    <tooltips.Tooltips/>
  </div>
}
