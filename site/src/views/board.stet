// The middle of the page, which shows the seats on a plan or in a table.
import widgets/tabs
import ./floor_plan { FloorPlan, Legend }
import ./seat_table { SeatTable }
import ./standing_spots { SpotList }

table Display | label: Str {
  plan        | "Floor plan"
  table       | "Every seat"
}

pub view Board() {
  var display = Display.plan

  <section class="board" aria-label="Seats">
    <tabs.Tabs
      id="board"
      aria-label="Show the seats as"
      items={Display.all}
      selected={@display}
      on.select={@display = value}
    >
      view label(display) { {display.label} }
    </tabs.Tabs>
    if @display == :plan {
      <p class="hint wide-only">"Drag to move things. Click a seat to look from it."</p>
    }
    <tabs.Panel id="board" class="showing-{@display.name}">
      match @display {
        :plan => {
          <FloorPlan/>
          <Legend/>
          <SpotList/>
        }
        :table => <SeatTable/>
      }
    </tabs.Panel>
  </section>
}
