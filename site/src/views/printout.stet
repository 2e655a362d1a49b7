// The plan on paper, for whoever sets out the room. An open dialog is printed in place of the page.
import icons { Icon }
import widgets/dialog
import ../planner
import ../rules/instructions
import ../rules/labels { Patch }
import ../rules/plan { Plan }
import ../rules/room { Room }
import ../rules/verdict
import ../rules/wording { listed, metres, party_name }
import ./close_ups { CloseUps, Outlines }
import ./fields { Switch }
import ./shapes

var is_open = false
var has_signs = true

pub fn open() { @is_open = true }

// Printing from the browser's own menu gives the same sheets.
task follow_printing {
  loop {
    await Window.wait_for(["beforeprint"])
    was_open = copy @is_open
    @is_open = true
    await Window.wait_for(["afterprint"])
    @is_open = was_open
  }
}

pub view Printout() {
  if not @is_open { return }

  plan = planner.plan
  frames = close_ups.frames(plan)

  <dialog.Dialog class="preview" aria-label="The plan to print" on.close={@is_open = false}>
    <div class="controls row">
      <Switch label="Add a sign for each seat" is_on={@has_signs} on.change={@has_signs = value}/>
      <button class="end" on.click={@is_open = false}>"Close"</button>
      <button class="primary" autofocus on.click={Window.print()}>
        <Icon name={icons.printer}/>"Print"
      </button>
    </div>
    <Sheet plan={plan} frames={frames}/>
    if not frames.is_empty() {
      <article id="close-ups" class="paper light">
        <p class="kicker">"The seats that are given out"</p>
        <p>"Each close-up is outlined on the plan, and is the same way up."</p>
        <CloseUps plan={plan} frames={frames}/>
      </article>
    }
    if @has_signs and not plan.reserved.is_empty() { <Signs plan={plan}/> }
  </dialog.Dialog>
}

view Sheet(plan: Plan, frames: [Patch]) {
  (room, flagged, taken) = (plan.room, plan.flagged_names(), plan.names_with(:taken))
  kept = plan.kept_names()
  has_companions = wording.companions(plan) is not none

  <article id="sheet" class="paper light">
    <p class="kicker">"Seats to reserve for Deaf attendees"</p>
    <h2>
      {if room.name.is_blank() { "Seating plan" } else { room.name }}
    </h2>
    <div class="summary" class.short={plan.shortfall > 0}>
      <strong>
        {wording.outcome(plan)}
        if wording.companions(plan) is some(others) { ", with {others}" }
      </strong>
      if not verdict.has_standing_room(room, plan.seats) {
        <p class="no-room">
          "The interpreter has no room to sign where they’re drawn, and has to be moved clear of the furniture."
        </p>
      }
      if not room.parties.is_empty() {
        <Parties plan={plan}/>
      } else if not plan.reserved.is_empty() {
        <p class="names">{listed(plan.reserved_names())}</p>
      }
      if not kept.is_empty() {
        <p class="kept">
          "Kept at an attendee’s request: {listed(kept)}. Please don’t swap {if kept.size == 1 { "it for another seat" } else { "them for other seats" }}."
        </p>
      }
      if wording.lapsed(plan) is some(warning) { <p class="lapsed">{warning}</p> }
      if not flagged.is_empty() {
        <p class="flagged">
          "Flagged: {listed(flagged)}. Check with people seated, since a neighbour who leans or is taller could block the view."
        </p>
      }
      if not taken.is_empty() {
        <p class="taken">"Taken by someone else: {listed(taken)}."</p>
      }
      if wording.no_other_seat(plan) is some(warning) { <p>{warning}</p> }
    </div>
    <Drawing plan={plan} frames={frames}/>
    <p class="key">
      "Dark seats are reserved."
      if has_companions { " Round ones are for companions." }
      if not taken.is_empty() { " Crossed ones are taken." }
      if not plan.names_with(:recommended).is_empty() {
        " {if has_companions { "Square ones" } else { "Those" }} with a heavy outline are good too, if more are needed."
      }
      if plan.seats.any(seat => seat.is_kept) { " A padlock marks a kept seat." }
      if not frames.is_empty() { " The numbered areas have close-ups, which follow." }
    </p>
    <dl>
      for instruction in instructions.for_venue(plan) {
        <dt>{instruction.subject}</dt><dd>{instruction.detail}</dd>
      }
    </dl>
    <Assumptions room={room}/>
  </article>
}

view Parties(plan: Plan) {
  singles = plan.names_for(none, :reserved)

  <ul class="parties">
    for index, given in plan.layout key index {
      <li class.unseated={given is none}>
        <b>"{party_name(plan.room, index)}:"</b>" {wording.party_seats(plan, index)}"
      </li>
    }
    if not singles.is_empty() { <li><b>"Single seats:"</b>" {listed(singles)}."</li> }
  </ul>
}

view Drawing(plan: Plan, frames: [Patch]) {
  room = plan.room

  <svg
    viewBox={shapes.view_box(room)}
    font-size={labels.text_size(room)}
    style.flex-basis="{close_ups.least_height(plan).round_to(1)}mm"
    role="img"
    aria-label="The floor plan"
  >
    <shapes.Floor room={room}/>
    for index, window in room.windows key index {
      <shapes.WindowShape room={room} window={window} number={index + 1}/>
    }
    if room.screen is some(screen) { <shapes.ScreenShape room={room} screen={screen}/> }
    <Chairs plan={plan} are_given_out={false}/>
    for index, pillar in room.pillars key index {
      <shapes.PillarShape pillar={pillar} number={index + 1}/>
    }
    <shapes.Lectern room={room}/>
    <shapes.Interpreter room={room}/>
    <Chairs plan={plan} are_given_out={true}/>
    <Outlines frames={frames}/>
  </svg>
}

// Those that are given out are drawn last, so that no label covers their names.
view Chairs(plan: Plan, are_given_out: Bool) {
  for index, seat in plan.seats {
    status = plan.status_of(index)
    if status.is_given_out() == are_given_out { <shapes.Chair seat={seat} status={status}/> }
  }
}

view Assumptions(room: Room) {
  (people, limits) = (room.people, room.limits)

  <p class="assumptions">
    "Checked for a full room with heads at {people.head_height} cm, the attendee’s eyes at {people.eye_height} cm and an interpreter {people.interpreter_height} cm tall. "
    "The limits are {limits.speaker_swing}° to the speaker, {limits.screen_swing}° to the screen, a head turn of {limits.turn}° and {metres(limits.distance)}. "
    "A seat may be up to {limits.round_interpreter}° from straight in front of the interpreter, and {limits.round_screen}° for the screen. "
    "Sit in each reserved seat before the doors open, since a chair that’s a little out can change the view."
  </p>
}

view Signs(plan: Plan) {
  <ul id="signs" class="paper light">
    for index in 0..plan.layout.size {
      party = party_name(plan.room, index)
      for name in plan.names_for(index, :reserved) { <Sign seat={name} party={party}/> }
      for name in plan.names_for(index, :companion) {
        <Sign seat={name} party={party} is_for_companion={true}/>
      }
    }
    for name in plan.names_for(none, :reserved) { <Sign seat={name} party={none}/> }
  </ul>
}

view Sign(seat: Str, party: Text?, is_for_companion: Bool = false) {
  <li>
    <strong>"Reserved"</strong>
    <span>
      if is_for_companion { "for a companion" } else { "for a clear view of the interpreter" }
    </span>
    if party is some(name) { <em>{name}</em> }
    <b>"Seat {seat}"</b>
  </li>
}
