// The suggested standing spots, as a row of buttons and as marks on the plan.
import ../planner
import ../rules/labels
import ../rules/spots { Spot, grid_step, search_radius }
import ../rules/wording { metres }
import ../search
import ./fields { Switch }
import ./handles

var shows_map = true

pub view SpotList() {
  <section class="panel" aria-label="Where to stand">
    <header>
      <h2>"Where to stand"</h2>
      <Switch label="Dot the good places" is_on={@shows_map} on.change={@shows_map = value}/>
    </header>
    <div
      id="spots"
      class.with-kept={planner.room.blocks.any(block => not block.kept.is_empty())}
      aria-busy={search.tried is none}
    >
      if search.tried is none {
        <p>"Trying spots within {search_radius / 100} m of the lectern…"</p>
      } else if search.suggested.is_empty() {
        <p>
          "None of the spots tried gives a recommended seat. They’re {grid_step} cm apart, within {search_radius / 100} m of the lectern."
        </p>
      }
      for index, spot in search.suggested { <SpotButton spot={spot} number={index + 1}/> }
    </div>
    if planner.room.has_stage() {
      <p id="stage-caution" class="muted">{wording.stage_caution(planner.room)}</p>
    }
  </section>
}

view SpotButton(spot: Spot, number: Int) {
  shortfall = spot.shortfall(planner.room)

  <button
    class="plain spot"
    aria-label="Stand at spot {number}"
    aria-describedby="spot-{number}"
    aria-pressed={planner.room.interpreter == spot.at}
    on.click={search.stand_at(spot.at)}
  >
    <span class="pin">{number}</span>
    <span id="spot-{number}">
      <strong>{spot.available_count().with_noun("seat")}</strong>
      <b class.warning={shortfall > 0}>{wording.shortfall(shortfall)}</b>
      <small>"{metres(spot.at.x)} from left"</small><small>"{metres(spot.at.y)} from front"</small>
      if wording.would_lapse(planner.room, spot.lapsed) is some(warning) { <em>{warning}</em> }
    </span>
  </button>
}

// The more seats a place gives, the bigger and darker its dot.
pub view SpotMap() {
  most = (search.tried else []).map(spot => spot.available_count()).max() else return

  if not @shows_map { return }
  <g class="spot-map">
    for spot in search.tried else [] {
      if spot.available_count() == 0 { continue }
      share = F64(spot.available_count()) / F64(most)
      <circle
        cx={spot.at.x}
        cy={spot.at.y}
        r={(share * F64(grid_step) * 0.32 + 1.5).to_fixed(1)}
        opacity={(0.1 + 0.3 * share).to_fixed(2)}
      />
    }
  </g>
}

// These repeat the buttons below the plan, which are there for the keyboard.
pub view SpotPins() {
  live pins = labels.for_pins(planner.room, search.suggested.map(spot => spot.at))

  if not @shows_map { return }
  for index, spot in search.suggested {
    pin = @pins[index]
    if (pin.x, pin.y) == (spot.at.x, spot.at.y) { continue }
    <g class="leader">
      <line x1={spot.at.x} y1={spot.at.y} x2={pin.x} y2={pin.y}/>
      <circle cx={spot.at.x} cy={spot.at.y} r={pin.across / 4}/>
    </g>
  }
  for index, spot in search.suggested {
    pin = @pins[index]
    <g
      class="spot-pin"
      role="presentation"
      transform="translate({pin.x} {pin.y})"
      on.pointerdown={handles.keep_from_frame(event)}
      on.click={search.stand_at(spot.at)}
    >
      <circle r={pin.across - 2}/>
      <text>{index + 1}</text>
    </g>
  }
}
