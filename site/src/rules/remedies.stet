// Things to ask the venue for, when there aren't enough seats.
import ./plan { Plan }
import ./room { Room }
import ./seating
import ./spots
import ./wording

const usual_risers: List<room.RiserHeight> = [20, 40, 60, 80]
const highest_worth_asking = 80

pub type Remedy = riser(height: room.RiserHeight) | blinds | staggering

// `seats` is how many would be recommended afterward.
pub data Offer { key remedy: Remedy, seats: Int }

// Returns the single changes that would add seats, with the interpreter where they are now.
pub fn offers(plan: Plan) -> List<Offer> {
  claim every offer in result { offer.seats > plan.recommended_count() }
  claim every offer in result {
    offer.seats == Plan(offer.remedy.applied_to(plan.room)).recommended_count()
  }

  // None of the usual remedies is kept back.
  claim is_on_offer(:blinds, plan, result) and is_on_offer(:staggering, plan, result)
  claim every height in [20, 40, 60, 80] { is_on_offer(:riser(height), plan, result) }

  (room, now) = (plan.room, plan.recommended_count())
  tried: List<Offer> = [try_remedy(room, :blinds), try_remedy(room, :staggering), best_riser(room)]
  tried.filter(offer => offer.seats > now)
}

// If the remedy would cut the shortfall, one of its kind is offered that cuts it as far.
spec fn is_on_offer(remedy: Remedy, plan: Plan, offered: [Offer]) -> Bool {
  seats = min(Plan(remedy.applied_to(plan.room)).recommended_count(), plan.room.requested)
  seats <= plan.recommended_count() or any offer in offered {
    (offer.remedy == remedy or (offer.remedy is :riser(_) and remedy is :riser(_)))
      and offer.seats >= seats
  }
}

// A higher riser clears more heads but widens the swings, so each height has to be tried. The one
// that's entered is likeliest to be at hand, and after that the lowest that's enough.
fn best_riser(room: Room) -> Offer {
  claim result.remedy is :riser(_)
    and result.seats == Plan(result.remedy.applied_to(room)).recommended_count()
  claim result.seats >= room.requested or every height in usual_risers {
    result.seats >= Plan(Remedy.riser(height).applied_to(room)).recommended_count()
  }

  first = if room.riser_height <= highest_worth_asking {
    room.riser_height
  } else {
    usual_risers[0]
  }

  var best = try_remedy(room, :riser(first))
  for height in usual_risers {
    if best.seats >= room.requested { break }
    offer = try_remedy(room, :riser(height))
    if offer.seats > best.seats { best = offer }
  }

  best
}

fn try_remedy(room: Room, remedy: Remedy) -> Offer {
  claim result.remedy == remedy
    and result.seats == Plan(remedy.applied_to(room)).recommended_count()

  trial = remedy.applied_to(room)
  Offer {
    remedy,
    seats: spots.try_spot(trial, seating.set_out(trial).seats, trial.interpreter).seats,
  }
}

pub fn Remedy.applied_to(self, room: Room) -> Room {
  var changed = copy room
  match self {
    :riser(height) => (changed.has_riser, changed.riser_height) = (true, height)
    :blinds => for edit window in changed.windows { window.is_bright = false }
    :staggering => for edit block in changed.blocks { block.is_staggered = true }
  }

  changed
}

pub fn Remedy.label(self) -> Text {
  match self {
    :riser(height) => "Use {wording.a_height_of(height)} riser"
    :blinds => "Draw the blinds"
    :staggering => "Stagger the rows"
  }
}
