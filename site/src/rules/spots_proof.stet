// Why the search's quick answer for a spot is the one that a full plan would give. None of it runs.
part of spots

// A kept chair lapses unless it's on the plan and available.
spec fn lapses(chair: ChairId, seats: [Seat], is_available: [Bool]) -> Bool {
  not any index in 0..min(seats.size, is_available.size) {
    seats[index].is_kept and is_available[index] and seats[index].chair == chair
  }
}

// A spot gives the seats and the shortfall that it says, once the interpreter stands there in the
// real room, and leaves just the kept seats that it says unreserved.
pub proof fn spot_keeps_its_word(room: Room, at: Point) {
  spec question = question_for(room)
  spec spot = try_spot(question, seating.set_out(question).seats, seating.kept_chairs(question), at)
  claim spot.available_count() == Plan(Room { ..room, interpreter: at }).available_count()
  claim spot.shortfall(room) == Plan(Room { ..room, interpreter: at }).shortfall
  claim spot.lapsed == Plan(Room { ..room, interpreter: at }).lapsed()
    or room.requested < seating.kept_count(room)

  moved = Room { ..room, interpreter: at }
  prove seating.set_out(question) == seating.set_out(moved)
  seats = seating.set_out(moved).seats
  prove every index in 0..seats.size {
    judge(Room { ..question, interpreter: at }, seats, index) == judge(moved, seats, index)
  }

  is_available = availability(Room { ..question, interpreter: at }, seats)
  prove is_available == party_promises.availability(Plan(moved).verdicts)
  prove Plan(moved).reserved.size == headcount(moved, seats, is_available)
  capacity_is_exact(spot.capacity, question.parties, moved, seats, is_available)
  prove seating.kept_chairs(question) == seating.kept_chairs(moved)
  prove seating.kept_count(room) == seating.kept_count(moved)
  plan_lapses_alike(Plan(moved))
}

// With a single seat for each kept one, as `editing.tidy` sees to, a plan reserves just the kept
// seats that are available.
proof fn plan_lapses_alike(plan: Plan) {
  spec is_available = party_promises.availability(plan.verdicts)
  claim plan.lapsed()
      == seating.kept_chairs(plan.room).filter(chair => lapses(chair, plan.seats, is_available))
    or plan.room.requested < seating.kept_count(plan.room)

  if seating.kept_count(plan.room) <= plan.room.requested {
    prove every chair in seating.kept_chairs(plan.room) {
      lapses(chair, plan.seats, is_available)
        != plan.reserved.any(index => plan.seats[index].chair == chair)
    }
  }
}
