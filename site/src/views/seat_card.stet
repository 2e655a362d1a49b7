// One seat: whether it's recommended, why not, and what it asks of the attendee.
import icons { Icon }
import widgets/toasts
import ../planner
import ../rules/editing
import ../rules/glance { Glance }
import ../rules/plan { Plan }
import ../rules/room { Limits }
import ../rules/seating { Seat }
import ../rules/wording { metres }
import ../selection
import ./entries
import ./seat_view { SeatView }

pub view SeatCard() {
  <section class="panel" id="seat" aria-label="The chosen seat" tabindex="-1">
    if selection.seat is some(index) and index < planner.plan.seats.size {
      <SeatDetails plan={planner.plan} index={index}/>
    } else {
      <p class="empty">"There are no seats yet. Add some chairs, and each one will be checked."</p>
    }
  </section>
}

view SeatDetails(plan: Plan, index: Size) {
  (verdict, status) = (plan.verdicts[index], plan.status_of(index))

  <header>
    <h2>"Seat {verdict.seat.name}"</h2>
    <span class="verdict {status.name}">{status.label}</span>
    <button
      class="ghost icon small"
      aria-label="Previous seat"
      on.mousedown={entries.hold(event)}
      on.click={await step(verdict.seat, -1)}
    >
      <Icon name={icons.chevron_left}/>
    </button>
    <button
      class="ghost icon small"
      aria-label="Next seat"
      on.mousedown={entries.hold(event)}
      on.click={await step(verdict.seat, 1)}
    >
      <Icon name={icons.chevron_right}/>
    </button>
  </header>
  if plan.party_at(index) is some(party) {
    whom = if status == :companion { "a companion" } else { "a Deaf member" }
    <p id="sitter">"For {whom} in " <b>{wording.party_name(plan.room, party)}</b></p>
  }
  <SeatView plan={plan} index={index}/>
  <ul id="reasons">
    if verdict.is_recommended() {
      <li class="clear">
        <Icon name={icons.check}/>
        "The interpreter is in clear view from waist to head, with every other seat occupied."
      </li>
    }
    for flag in verdict.flags {
      <li class="caution">
        <Icon name={icons.triangle_alert}/>{wording.caution(flag, verdict.seat)}
      </li>
    }
    for position, reason in wording.reasons_for(plan, index) key position {
      <li><Icon name={icons.x}/>{reason}</li>
    }
  </ul>
  <Gauges angles={verdict.glance} limits={plan.room.limits}/>
  <div class="row">
    <SeatSwitch
      label="Taken by someone else"
      is_on={verdict.seat.is_taken}
      on.change={await mark(verdict.seat, value)}
    />
    <button
      class="link end"
      on.mousedown={entries.hold(event)}
      on.click={await take_away(verdict.seat, event)}
    >
      "Take this chair away"
    </button>
  </div>
  if verdict.is_available() or verdict.seat.is_kept {
    <SeatSwitch
      label="Keep this seat"
      is_on={verdict.seat.is_kept}
      on.change={await keep(verdict.seat, value)}
    />
  }
}

view SeatSwitch(label: Str, is_on: Bool, on.change: Bool) {
  // A click on the words would focus the switch, and so end an entry, before the switch changed.
  fn click_words(click: PointerEvent) {
    if not click.target_is_self or not entries.is_under_way() { return }
    click.prevent_default()
    on.change(not is_on)
  }

  <label role="presentation" on.mousedown={entries.hold(event)} on.click={click_words(event)}>
    <input type="checkbox" role="switch" checked={is_on} on.change={on.change(checked)}/>
    {label}
  </label>
}

view Gauges(angles: Glance, limits: Limits) {
  <dl>
    <Gauge
      label="To speaker"
      text="{angles.to_speaker}°"
      amount={angles.to_speaker}
      limit={limits.speaker_swing}
    />
    if angles.to_screen is some(swing) {
      <Gauge label="To screen" text="{swing}°" amount={swing} limit={limits.screen_swing}/>
    }
    <Gauge label="Head turn" text="{angles.turn}°" amount={angles.turn} limit={limits.turn}/>
    <Gauge
      label="Distance"
      text={metres(angles.distance)}
      amount={angles.distance}
      limit={limits.distance}
    />
  </dl>
}

// The bar is full at the limit.
view Gauge(label: Str, text: Str, amount: Int, limit: Int) {
  <div class.over={amount > limit}>
    <dt>{label}</dt>
    <dd>
      {text}<span class="bar"><span style.width="{min(100, amount * 100 / limit)}%"></span></span>
    </dd>
  </div>
}

// The card may only be showing this seat because it's reserved, and would then move on to another.
// An entry may also give its chair another name.
fn stay_on(shown: Seat) {
  await entries.finish()
  index = planner.plan.seat_of(shown.chair) else return
  selection.inspect(planner.plan.seats[index].name)
}

fn step(seat: Seat, offset: Int) {
  await stay_on(seat)
  selection.step(offset)
}

fn mark(seat: Seat, is_taken: Bool) {
  await stay_on(seat)
  planner.change(it => editing.set_taken(edit it, seat.chair, is_taken))
}

fn keep(seat: Seat, is_kept: Bool) {
  await stay_on(seat)
  planner.change(it => editing.set_kept(edit it, seat.chair, is_kept))
}

// Another seat is shown in this one's place, and the second half of a double click would take it
// too.
fn take_away(seat: Seat, click: PointerEvent) {
  if click.click_count > 1 { return }
  await entries.finish()
  planner.change(it => editing.take_away(edit it, seat.chair))
  toasts.show("Chair {seat.name} is off the plan. Undo brings it back.")
}
