// Where the parties are entered, and put in order.
import icons { Icon }
import extra/sortable { Sortable }
import ../planner { change }
import ../rules/room { CompanionCount, DeafCount, Party, Room, longest_party_name, most_parties }
import ../rules/wording
import ./fields { NameField, NumberField }
import ./presses { is_second_click }
import ./ranges { range_of }

data Row { id: Int, index: Size, name: Text }

pub view PartyList(room: Room) {
  // Two parties can be alike in every way, so each position has an id, which moves with its row and
  // takes the focus along.
  var ids = List.filled_by(most_parties, id => id)

  live rows = List.filled_by(room.parties.size, index => {
    Row { id: @ids[index], index, name: wording.party_name(room, index) }
  })

  fn move(from: Size, to: Size) {
    change(it => {
      party = it.parties.remove(from)
      it.parties.insert(to, party)
    })

    id = @ids.remove(from)
    @ids.insert(to, id)
  }

  <p class="muted">
    "Each party sits side by side. If they can’t all fit, those higher in the list come first."
  </p>
  if not @rows.is_empty() {
    <Sortable
      items={@rows}
      id={row => row.id}
      name={row => row.name}
      label="Parties"
      by_handle_only={true}
      on.move={move(value.from.index, value.to.index)}
    >
      view row(row) {
        if room.parties.get(row.index) is some(party) { <PartyFields party={party} row={row}/> }
      }
    </Sortable>
  }
  <button
    disabled={room.parties.size == most_parties}
    on.click={change(it => it.parties.push(Party {}))}
  >
    <Icon name={icons.plus}/>"Add a party"
  </button>
  if room.parties.size == most_parties {
    <p class="muted">"A plan can have up to {most_parties} parties."</p>
  }
}

view PartyFields(party: Party, row: Row) {
  <div class="party-fields" id="party-fields-{row.index + 1}" role="group" aria-label={row.name}>
    <div class="name">
      <NameField
        label="Name"
        name={party.name}
        placeholder="Party {row.index + 1}"
        longest={longest_party_name}
        on.change={change(it => it.parties[row.index].name = value)}
      />
      <button
        class="ghost icon small"
        aria-label="Remove {row.name}"
        data-tip="Remove"
        on.click={remove(row.index, event)}
      >
        <Icon name={icons.trash_2}/>
      </button>
    </div>
    <NumberField
      label="Deaf members"
      unit=""
      number={party.deaf}
      range={range_of<DeafCount>}
      on.change={change(it => it.parties[row.index].deaf = value)}
    />
    <NumberField
      label="Companions"
      unit=""
      number={party.companions}
      range={range_of<CompanionCount>}
      on.change={change(it => it.parties[row.index].companions = value)}
    />
  </div>
}

fn remove(index: Size, click: PointerEvent) {
  if not is_second_click(click) { change(it => _ = it.parties.remove(index)) }
}
