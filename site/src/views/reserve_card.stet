// How many seats were asked for, and which ones are reserved.
import icons { Icon }
import ../planner
import ../rules/editing
import ../rules/plan { Plan }
import ../rules/room { ChairId, Request }
import ../rules/seating
import ../rules/verdict
import ../rules/wording
import ../selection
import ./fields { NumberField }
import ./presses { SeatButton }
import ./ranges { Range, range_of }

pub view ReserveCard() {
  plan = planner.plan
  is_short = plan.shortfall > 0

  <section class="panel reserve" aria-label="Seats to reserve" tabindex="-1">
    if planner.is_substitute {
      <p class="alert danger" role="alert">
        "The room that was saved in this browser couldn’t be read, so this is a different one."
      </p>
    }
    <div class="request">
      <NumberField
        label="Single seats"
        unit=""
        number={plan.room.requested}
        range={Range { ..range_of<Request>, least: seating.kept_count(plan.room) }}
        on.change={planner.change(it => it.requested = value)}
      />
      <div class="outcome" class.short={is_short} role="status">
        <strong id="outcome">
          <Icon name={if is_short { icons.triangle_alert } else { icons.circle_check }}/>
          {wording.outcome(plan)}
        </strong>
        if wording.companions(plan) is some(others) { <span id="companions">{others}</span> }
        <span id="tally">
          "{plan.available_count()} of {plan.seats.size.with_noun("seat")} recommended"
        </span>
      </div>
    </div>
    for index, given in plan.layout key index {
      <div class="party" id="party-{index + 1}">
        <h3>{wording.party_name(plan.room, index)}</h3>
        if given is none {
          <p class="warning">{wording.unseated}</p>
        } else {
          <SeatList plan={plan} party={index}/>
        }
      </div>
    }
    if not plan.names_for(none, :reserved).is_empty() {
      <div class="party" id="reserved">
        if not plan.layout.is_empty() { <h3>"Singles"</h3> }
        <SeatList plan={plan} party={none}/>
      </div>
    }
    if wording.lapsed(plan) is some(warning) {
      <div class="alert warning" id="lapsed">
        <p role="alert">{warning}</p>
        <div class="row">
          chairs = plan.lapsed()
          for index, name in seating.names_of(plan.room, chairs) key name {
            chair = chairs[index]
            <SeatButton class="small" removes={true} on.press={release(chair)}>
              "Release {name}"
            </SeatButton>
          }
        </div>
      </div>
    }
    if not verdict.has_standing_room(plan.room, plan.seats) {
      <p class="alert danger">
        "The interpreter has no room to sign there. Move them clear of the furniture."
      </p>
    }
    if plan.left_out > 0 {
      <p class="alert warning" id="left-out">
        "{plan.left_out.with_noun("chair")} left off the plan, for lack of room."
      </p>
    }
  </section>
}

view SeatList(plan: Plan, party: Size?) {
  kept = plan.kept_names()

  <ul aria-label="Reserved seats">
    for name in plan.names_for(party, :reserved) {
      is_kept = kept.has(name)
      <li class.kept={is_kept}>
        <button
          class="small"
          aria-label="Show {if is_kept { "kept seat" } else { "seat" }} {name}"
          on.click={selection.inspect(name)}
        >
          {name}
          if is_kept { <Icon name={icons.lock}/><small>"kept"</small> }
        </button>
      </li>
    }
    for name in plan.names_for(party, :companion) {
      <li class="companion">
        <button
          class="small"
          aria-label="Show companion’s seat {name}"
          on.click={selection.inspect(name)}
        >
          {name}<small>"companion"</small>
        </button>
      </li>
    }
  </ul>
}

fn release(chair: ChairId) {
  planner.change(it => editing.set_kept(edit it, chair, false))
}
