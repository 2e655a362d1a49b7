// Things to ask the venue for, when there aren't enough seats.
import ./plan { Plan }
import ./room { ChairId, Room }
import ./seating
import ./spots
import ./wording

const usual_risers: List<room.RiserHeight> = [20, 40, 60, 80]
const highest_worth_asking = 80

pub type Remedy = riser(height: room.RiserHeight) | blinds | staggering

// What the plan would have afterward.
pub data Offer { key remedy: Remedy, available_count: Int, shortfall: Int, lapsed: List<ChairId> }

// Returns the single changes that would cut the shortfall, with the interpreter where they are now.
pub fn offers(plan: Plan) -> List<Offer> {
  claim every offer in result {
    offer.shortfall < plan.shortfall and is_true(offer, plan.room)
  }

  // None of the usual remedies is kept back.
  claim is_on_offer(:blinds, plan, result) and is_on_offer(:staggering, plan, result)
  claim every height in [20, 40, 60, 80] { is_on_offer(:riser(height), plan, result) }

  room = plan.room
  tried: List<Offer> = [try_remedy(room, :blinds), try_remedy(room, :staggering), best_riser(room)]
  tried.filter(offer => offer.shortfall < plan.shortfall)
}

spec fn is_true(offer: Offer, room: Room) -> Bool {
  afterward = Plan(offer.remedy.applied_to(room))
  offer.available_count == afterward.available_count()
    and offer.shortfall == afterward.shortfall
    and (offer.lapsed == afterward.lapsed()
      or afterward.room.requested < seating.kept_count(afterward.room))
}

// If the remedy would cut the shortfall, one of its kind is offered that cuts it as far.
spec fn is_on_offer(remedy: Remedy, plan: Plan, offered: [Offer]) -> Bool {
  shortfall = Plan(remedy.applied_to(plan.room)).shortfall
  shortfall >= plan.shortfall or any offer in offered {
    (offer.remedy == remedy or (offer.remedy is :riser(_) and remedy is :riser(_)))
      and offer.shortfall <= shortfall
  }
}

// A higher riser clears more heads but widens the swings, so each height has to be tried. The one
// that's entered is likeliest to be at hand, and after that the lowest that's enough.
fn best_riser(room: Room) -> Offer {
  claim result.remedy is :riser(_) and is_true(result, room)
  claim result.shortfall == 0 or every height in usual_risers {
    result.shortfall <= Plan(Remedy.riser(height).applied_to(room)).shortfall
  }

  first = if room.riser_height <= highest_worth_asking {
    room.riser_height
  } else {
    usual_risers[0]
  }

  var best = try_remedy(room, :riser(first))
  for height in usual_risers {
    if best.shortfall == 0 { break }
    offer = try_remedy(room, :riser(height))
    if offer.shortfall < best.shortfall { best = offer }
  }

  best
}

fn try_remedy(room: Room, remedy: Remedy) -> Offer {
  claim result.remedy == remedy and is_true(result, room)

  trial = remedy.applied_to(room)
  question = spots.question_for(trial)
  (seats, kept) = (seating.set_out(question).seats, seating.kept_chairs(question))
  spot = spots.try_spot(question, seats, kept, trial.interpreter)
  proof spots.spot_keeps_its_word(trial, trial.interpreter)
  Offer {
    remedy,
    available_count: spot.available_count(),
    shortfall: spot.shortfall(trial),
    lapsed: spot.lapsed,
  }
}

pub fn Remedy.applied_to(self, room: Room) -> Room {
  var changed = copy room
  match self {
    :riser(height) => (changed.has_riser, changed.riser_height) = (true, height)
    :blinds => for edit window in changed.windows { window.is_bright = false }
    :staggering => for edit block in changed.blocks { block.is_staggered = true }
  }

  changed
}

pub fn Remedy.label(self) -> Text {
  match self {
    :riser(height) => "Use {wording.a_height_of(height)} riser"
    :blinds => "Draw the blinds"
    :staggering => "Stagger the rows"
  }
}
