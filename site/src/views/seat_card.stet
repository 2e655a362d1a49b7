// One seat: whether it's recommended, why not, and what it asks of the attendee.
import icons { Icon }
import widgets/toasts
import ../planner
import ../rules/editing
import ../rules/glance { Glance }
import ../rules/plan { Plan }
import ../rules/room { ChairId, Limits }
import ../rules/seating { Seat }
import ../rules/wording { metres }
import ../selection
import ./presses { SeatButton, SeatSwitch }
import ./seat_view { SeatView }

pub view SeatCard() {
  <section class="panel" id="seat" aria-label="The chosen seat" tabindex="-1">
    if selection.seat is some(index) and index < planner.plan.seats.size {
      <SeatDetails plan={planner.plan} index={index}/>
    } else {
      <p class="empty">"There are no seats yet. Add some chairs, and each one will be checked."</p>
    }
  </section>
}

view SeatDetails(plan: Plan, index: Size) {
  (seat, verdict, status) = (plan.seats[index], plan.verdicts[index], plan.status_of(index))

  <header>
    <h2>"Seat {seat.name}"</h2>
    <span class="verdict {status.name}">{status.label}</span>
    <SeatButton class="ghost icon small" aria-label="Previous seat" on.press={step(seat.chair, -1)}>
      <Icon name={icons.chevron_left}/>
    </SeatButton>
    <SeatButton class="ghost icon small" aria-label="Next seat" on.press={step(seat.chair, 1)}>
      <Icon name={icons.chevron_right}/>
    </SeatButton>
  </header>
  if plan.party_at(index) is some(party) {
    whom = if status == :companion { "a companion" } else { "a Deaf member" }
    <p id="sitter">"For {whom} in " <b>{wording.party_name(plan.room, party)}</b></p>
  }
  <SeatView plan={plan} index={index}/>
  <ul id="reasons">
    if verdict.is_recommended() {
      <li class="clear">
        <Icon name={icons.check}/>
        "The interpreter is in clear view from waist to head, with every other seat occupied."
      </li>
    }
    for flag in verdict.flags {
      <li class="caution">
        <Icon name={icons.triangle_alert}/>{wording.caution(flag, seat)}
      </li>
    }
    for position, reason in wording.reasons_for(plan, index) key position {
      <li><Icon name={icons.x}/>{reason}</li>
    }
  </ul>
  <Gauges angles={verdict.glance} limits={plan.room.limits}/>
  <div class="row">
    <SeatSwitch
      label="Taken by someone else"
      is_on={seat.is_taken}
      on.change={mark(seat.chair, value)}
    />
    <SeatButton class="link end" removes={true} on.press={take_away(seat)}>
      "Take this chair away"
    </SeatButton>
  </div>
  if verdict.is_available() or seat.is_kept {
    <SeatSwitch label="Keep this seat" is_on={seat.is_kept} on.change={keep(seat.chair, value)}/>
  }
}

view Gauges(angles: Glance, limits: Limits) {
  <dl>
    <Gauge
      label="To speaker"
      text="{angles.to_speaker}°"
      amount={angles.to_speaker}
      limit={limits.speaker_swing}
    />
    if angles.to_screen is some(swing) {
      <Gauge label="To screen" text="{swing}°" amount={swing} limit={limits.screen_swing}/>
    }
    <Gauge label="Head turn" text="{angles.turn}°" amount={angles.turn} limit={limits.turn}/>
    <Gauge
      label="Distance"
      text={metres(angles.distance)}
      amount={angles.distance}
      limit={limits.distance}
    />
  </dl>
}

// The bar is full at the limit.
view Gauge(label: Str, text: Str, amount: Int, limit: Int) {
  <div class.over={amount > limit}>
    <dt>{label}</dt>
    <dd>
      {text}<span class="bar"><span style.width="{min(100, amount * 100 / limit)}%"></span></span>
    </dd>
  </div>
}

// The card may only be showing this seat because it's reserved, and would then move on to another.
// An entry may also give its chair another name.
fn stay_on(chair: ChairId) {
  index = planner.plan.seat_of(chair) else return
  selection.inspect(planner.plan.seats[index].name)
}

fn step(chair: ChairId, offset: Int) {
  stay_on(chair)
  selection.step(offset)
}

fn mark(chair: ChairId, is_taken: Bool) {
  stay_on(chair)
  planner.change(it => editing.set_taken(edit it, chair, is_taken))
}

fn keep(chair: ChairId, is_kept: Bool) {
  stay_on(chair)
  planner.change(it => editing.set_kept(edit it, chair, is_kept))
}

fn take_away(seat: Seat) {
  planner.change(it => editing.take_away(edit it, seat.chair))
  toasts.show("Chair {seat.name} is off the plan. Undo brings it back.")
}
