// Things to ask the venue for, when there aren't enough seats.
import ./plan { Plan }
import ./room { Room }
import ./seating
import ./spots

const riser_step = 20
const highest_worth_asking = 80

pub type Remedy = riser(height: room.RiserHeight) | blinds | staggering

// `seats` is how many would be recommended afterward.
pub data Offer { key remedy: Remedy, seats: Int }

// Returns each single change that would add seats, with the interpreter where they are now.
pub fn offers(plan: Plan) -> List<Offer> {
  claim every offer in result { offer.seats > plan.recommended_count() }
  claim every offer in result {
    offer.seats == Plan(offer.remedy.applied_to(plan.room)).recommended_count()
  }

  // Nothing that would help is kept back.
  claim is_on_offer(:blinds, plan, result) and is_on_offer(:staggering, plan, result)
  claim every height in [20, 40, 60, 80] { is_on_offer(:riser(height), plan, result) }

  var remedies: List<Remedy> = [:blinds, :staggering]
  height = plan.room.riser_height + if plan.room.has_riser { riser_step } else { 0 }
  if height <= highest_worth_asking { remedies.push(:riser(height)) }
  now = plan.recommended_count()
  remedies.map(remedy => try_remedy(plan.room, remedy)).filter(offer => offer.seats > now)
}

// If the remedy would cut the shortfall, one of its kind is offered that cuts it as far.
spec fn is_on_offer(remedy: Remedy, plan: Plan, offered: [Offer]) -> Bool {
  seats = min(Plan(remedy.applied_to(plan.room)).recommended_count(), plan.room.requested)
  seats <= plan.recommended_count() or any offer in offered {
    (offer.remedy == remedy or (offer.remedy is :riser(_) and remedy is :riser(_)))
      and offer.seats >= seats
  }
}

fn try_remedy(room: Room, remedy: Remedy) -> Offer {
  claim result.remedy == remedy
    and result.seats == Plan(remedy.applied_to(room)).recommended_count()

  trial = remedy.applied_to(room)
  Offer {
    remedy,
    seats: spots.try_spot(trial, seating.set_out(trial).seats, trial.interpreter).seats,
  }
}

pub fn Remedy.applied_to(self, room: Room) -> Room {
  var changed = copy room
  match self {
    :riser(height) => (changed.has_riser, changed.riser_height) = (true, height)
    :blinds => for edit window in changed.windows { window.is_bright = false }
    :staggering => for edit block in changed.blocks { block.is_staggered = true }
  }

  changed
}

pub fn Remedy.label(self) -> Text {
  match self {
    :riser(height) => "Use a {height} cm riser"
    :blinds => "Draw the blinds"
    :staggering => "Stagger the rows"
  }
}
