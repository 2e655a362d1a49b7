// Where the venue's measurements and the attendee's needs are entered.
import icons { Icon }
import widgets/tabs
import ../planner { change }
import ../rules/editing { Addition, Piece }
import ../rules/room { AngleLimit, Room, SeatedHeight, WallLength }
import ../rules/wording { piece_name }
import ../selection
import ./fields { LengthField, NumberField, WallField }
import ./party_list { PartyList }
import ./piece_fields { PieceFields }
import ./ranges { range_of }

table Topic | label: Str {
  room      | "Room"
  parties   | "Parties"
  attendee  | "Attendee"
}

pub view Setup() {
  var topic = Topic.room

  <section class="panel setup" aria-label="Measurements">
    <tabs.Tabs
      id="setup"
      aria-label="Measurements"
      items={Topic.all}
      selected={@topic}
      on.select={@topic = value}
    >
      view label(topic) { {topic.label} }
    </tabs.Tabs>
    <tabs.Panel id="setup" class="stack">
      match @topic {
        :room => <RoomSetup room={planner.room}/>
        :parties => <PartyList room={planner.room}/>
        :attendee => <AttendeeSetup room={planner.room}/>
      }
    </tabs.Panel>
  </section>
}

view RoomSetup(room: Room) {
  <div class="fields">
    <label class="whole">
      "Event"
      <input
        value={room.name}
        maxlength="120"
        placeholder="Name and venue"
        on.change={change(it => it.name = value.trim())}
      />
    </label>
    <LengthField
      label="Room width"
      length={room.width}
      range={range_of<WallLength>}
      on.change={change(it => it.width = value)}
    />
    <LengthField
      label="Room depth"
      length={room.depth}
      range={range_of<WallLength>}
      on.change={change(it => it.depth = value)}
    />
    <WallField
      label="Wall faced by speaker and interpreter"
      wall={room.facing}
      on.change={change(it => it.facing = value)}
    />
  </div>
  <div class="additions">
    for addition in Addition.all {
      if addition == :screen and room.screen is not none { continue }
      <button class="small" aria-label="Add {addition.name}" on.click={selection.add(addition)}>
        <Icon name={icons.plus}/>{addition.label}
      </button>
    }
  </div>
  <ul class="pieces" tabindex="-1">
    for piece in editing.pieces(room) key piece_name(piece) {
      <PieceRow room={room} piece={piece}/>
    }
  </ul>
}

view PieceRow(room: Room, piece: Piece) {
  // A piece that's picked on the plan may be far down the list. On a narrow screen, scrolling to it
  // would take the plan out of sight.
  task reveal_fields {
    run while selection.piece == piece

    await next_draw()
    if Window.matches_media("(width > 75rem)") { Window.scroll_into_view("open-piece") }
  }

  (name, is_open) = (piece_name(piece), selection.piece == piece)

  <li class.open={is_open} id={if is_open { "open-piece" } else { none }}>
    <div class="title">
      <button
        class="plain"
        aria-expanded={is_open}
        on.click={selection.select(if is_open { none } else { piece })}
      >
        <Icon name={icon_of(piece)}/>
        {name}
      </button>
      if is_open and piece.can_be_removed() {
        <button
          class="ghost icon small"
          aria-label="Remove {name}"
          data-tip="Remove"
          on.click={selection.remove(piece)}
        >
          <Icon name={icons.trash_2}/>
        </button>
      }
    </div>
    if is_open {
      <div class="fields"><PieceFields room={room} piece={piece}/></div>
    }
  </li>
}

fn icon_of(piece: Piece) -> icons.Drawing {
  match piece {
    :interpreter => icons.hand
    :lectern => icons.lectern
    :screen => icons.presentation
    :window(_) => icons.sun
    :pillar(_) => icons.cylinder
    :block(_) => icons.armchair
  }
}

view AttendeeSetup(room: Room) {
  (people, limits) = (room.people, room.limits)

  <div class="fields">
    <h3>"Seated, above the floor"</h3>
    <NumberField
      label="Attendee’s eyes"
      unit="cm"
      number={people.eye_height}
      range={range_of<SeatedHeight>}
      on.change={change(it => it.people.eye_height = value)}
    />
    <NumberField
      label="Others’ heads"
      unit="cm"
      number={people.head_height}
      range={range_of<SeatedHeight>}
      on.change={change(it => it.people.head_height = value)}
    />
    <small>
      "Every other seat is taken to hold someone this tall. For a child, lower the eyes."
    </small>
    <h3>"The most that one glance allows"</h3>
    <NumberField
      label="Swing to speaker"
      unit="°"
      number={limits.speaker_swing}
      range={range_of<AngleLimit>}
      on.change={change(it => it.limits.speaker_swing = value)}
    />
    <NumberField
      label="Swing to screen"
      unit="°"
      number={limits.screen_swing}
      range={range_of<AngleLimit>}
      on.change={change(it => it.limits.screen_swing = value)}
    />
    <NumberField
      label="Head turn"
      unit="°"
      number={limits.turn}
      range={range_of<AngleLimit>}
      on.change={change(it => it.limits.turn = value)}
    />
    <LengthField
      label="Distance"
      length={limits.distance}
      range={range_of<WallLength>}
      on.change={change(it => it.limits.distance = value)}
    />
    <small>"Each is measured to or from the interpreter."</small>
    <h3>"The farthest from straight in front"</h3>
    <NumberField
      label="Round interpreter"
      unit="°"
      number={limits.round_interpreter}
      range={range_of<AngleLimit>}
      on.change={change(it => it.limits.round_interpreter = value)}
    />
    <NumberField
      label="Round screen"
      unit="°"
      number={limits.round_screen}
      range={range_of<AngleLimit>}
      on.change={change(it => it.limits.round_screen = value)}
    />
    <small>
      "All these limits are starting points and not a standard, so ask the attendee what suits them."
    </small>
  </div>
}
