// Every seat with its verdict, to sort, filter and search.
import fields
import icons { Icon }
import extra/data_table { DataTable, FilterOption, column }
import ../planner
import ../rules/plan { Plan, Status }
import ../rules/wording { Metres }
import ../selection

data SeatRow {
  seat: Text,
  status: Status,
  is_kept: Bool,
  to_speaker: Int,
  to_screen: Int?,
  turn: Int,
  distance: Metres,
  reasons: Text,
}

SeatRow is fields.Fields

const columns = [
  column("seat", "Seat", cell_class: "card-top"),
  column(
    "status",
    "Verdict",
    options: Status.all.map(status => FilterOption { value: status.name, label: status.label }),
    cell_class: "card-top",
  ),
  column("to_speaker", "To speaker"),
  column("to_screen", "To screen"),
  column("turn", "Head turn", hidden: true),
  column("distance", "Distance", hidden: true),
  column("reasons", "Why it’s rejected", sortable: false, cell_class: "wrap"),
]

fn row_for(plan: Plan, index: Size) -> SeatRow {
  verdict = plan.verdicts[index]
  SeatRow {
    seat: verdict.seat.name,
    status: plan.status_of(index),
    is_kept: verdict.seat.is_kept,
    to_speaker: verdict.glance.to_speaker,
    to_screen: verdict.glance.to_screen,
    turn: verdict.glance.turn,
    distance: Metres.units(verdict.glance.distance),
    reasons: wording.reasons_for(plan, index).join(" "),
  }
}

pub view SeatTable() {
  live rows = List.filled_by(planner.plan.seats.size, index => row_for(planner.plan, index))
  live table = data_table.table(@rows, row => row.seat, columns, default_sort: "status")

  <DataTable table={@table} label="Every seat" empty="There are no seats yet." class="seats">
    view cell(row, field) {
      match field {
        "seat" => <button
          class="link"
          aria-label="Look from {row.seat}"
          on.click={selection.inspect(row.seat)}
        >
          {row.seat}
        </button>
        "status" => {
          <span class="verdict {row.status.name}">{row.status.label}</span>
          if row.is_kept { <span class="kept"><Icon name={icons.lock}/>"Kept"</span> }
        }
        "to_speaker" => "{row.to_speaker}°"
        "to_screen" => if row.to_screen is some(swing) { "{swing}°" } else { "–" }
        "turn" => "{row.turn}°"
        "distance" => "{row.distance} m"
        else => "{@table.cell_text(row, field)}"
      }
    }
  </DataTable>
}
