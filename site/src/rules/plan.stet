// Everything that's worked out from a room. The page shows a Plan, so what's claimed here holds
// whatever the coordinator does.
import fields
import ./blockers { Blocker }
import ./bodies
import ./capacity
import ./glance
import ./packing { Run }
import ./party_promises { availability }
import ./promises { has_clear_view, sees_all_three }
import ./reservation
import ./room { ChairId, Room }
import ./seating { Seat }
import ./sight { Column }
import ./verdict { Verdict, judge }

pub table Status | label: Str {
  reserved       | "Reserved"
  companion      | "Companion"
  recommended    | "Recommended"
  taken          | "Taken"
  rejected       | "Rejected"
}

pub Status is fields.Fields

pub fn Status.is_given_out(self) -> Bool { self is :reserved | :companion }

// `layout` has each party's run. `reserved` has the seats of all the Deaf attendees, as indexes
// into `seats` and so into `verdicts`. The rest of a run is for companions.
pub type Plan {
  pub readonly room: Room,
  pub readonly seats: List<Seat>,
  pub readonly left_out: Int,
  pub readonly verdicts: List<Verdict>,
  pub readonly layout: List<Run?>,
  pub readonly reserved: List<Size>,
  pub readonly shortfall: Size,
}
  // The seats that are judged, and taken to be occupied, are the room's chairs.
  claim promises.are_chairs_of(@room, @seats)
  // The page and the signs tell seats apart by their names.
  claim promises.have_own_names(@seats)
  claim @verdicts.size == @seats.size
  claim every index, verdict in @verdicts { verdict.seat == @seats[index] }
  // A recommended seat has a clear view of the interpreter.
  claim every index, verdict in @verdicts {
    if verdict.is_recommended() { has_clear_view(@room, @seats, index) }
  }
  // It sees the speaker and the screen too.
  claim every index, verdict in @verdicts {
    if verdict.is_recommended() { sees_all_three(@room, @seats, index) }
  }
  // The interpreter's hands never cross the speaker's face.
  claim every verdict in @verdicts {
    if verdict.is_recommended() { promises.sees_face_past_hands(@room, verdict.seat.at) }
  }
  // It's no further round the interpreter or the screen than the limits.
  claim every verdict in @verdicts {
    if verdict.is_recommended() {
      angles = glance.glance_from(@room, verdict.seat)
      angles.round_interpreter <= @room.limits.round_interpreter
        and (@room.screen is none
          or (angles.round_screen is some(angle) and angle <= @room.limits.round_screen))
    }
  }
  // A party sits side by side, on seats that aren't taken, kept or another's, or it's unseated.
  claim party_promises.is_layout(@layout, @room.parties, @seats, availability(@verdicts))
  claim party_promises.seats_each_member(@reserved, @layout, @room.parties)
  // Nobody is left out when moving the parties would make room.
  claim party_promises.leaves_nobody_out(@layout, @room, @seats, availability(@verdicts))
  claim party_promises.leaves_most_for_singles(@layout, @room, @seats, availability(@verdicts))
  // Exactly the number requested are reserved, or else all that can be, and the rest are owed.
  claim @reserved.size
    == party_promises.deaf_in(@layout, @room.parties)
      + party_promises.singles_beside(@layout, @room, availability(@verdicts))
  claim if @room.parties.is_empty() {
    @reserved.size == min(@room.requested, @verdicts.count(verdict => verdict.is_available()))
  }
  claim @reserved.size + @shortfall == @room.requested + @room.parties.sum(party => party.deaf)
  // Nobody is sent to a rejected seat to make up the numbers, or to a seat that's someone else's.
  claim every index in @reserved { index < @verdicts.size and @verdicts[index].is_available() }
  claim every index in @reserved { @reserved.count(other => other == index) == 1 }
  // No party has a kept seat, and one that passes is reserved. `editing.tidy` sees to it that there
  // are enough single seats.
  claim every index, seat in @seats {
    if seat.is_kept { packing.party_at(@layout, index) is none }
  }
  claim if seating.kept_count(@room) <= @room.requested {
    party_promises.has_kept_seats(@reserved, @verdicts)
  }
  // The best runs and the best seats go first.
  claim party_promises.has_best_runs(@layout, @room, @seats, @verdicts)
  claim party_promises.are_best_seats(@reserved, @layout, @verdicts, @room.limits)

pub fn Plan.new(room: Room) -> Plan {
  claim never panics
  claim result.room == room
  claim seating.Seating { seats: result.seats, left_out: result.left_out } == seating.set_out(room)
  claim every index, verdict in result.verdicts { verdict == judge(room, result.seats, index) }

  // The search for spots gets the same count in its quicker way.
  claim result.reserved.size
    == capacity.headcount(room, result.seats, availability(result.verdicts))

  seating.Seating { seats, left_out } = seating.set_out(room)
  proof seating.names_differ(room, seats)
  verdicts = List.filled_by(seats.size, index => judge(room, seats, index))
  layout = reservation.seat_parties(room, seats, verdicts)
  reserved = reservation.reserve(room, seats, verdicts, layout)
  Plan {
    room,
    seats,
    left_out,
    verdicts,
    layout,
    reserved,
    shortfall: room.deaf_count() - reserved.size,
  }
}

pub fn Plan.status_of(self, index: Size) -> Status {
  require index < @seats.size
  claim (result == :taken) == @seats[index].is_taken
  claim (result == :companion) == (@party_at(index) is not none and not @reserved.has(index))
  claim (result == :recommended)
    == (@verdicts[index].is_available() and @party_at(index) is none and not @reserved.has(index))
  claim (result == :reserved) == @reserved.has(index)

  if @seats[index].is_taken { return :taken }
  if @reserved.has(index) { return :reserved }
  if @party_at(index) is not none { return :companion }
  if @verdicts[index].is_recommended() { :recommended } else { :rejected }
}

pub fn Plan.party_at(self, index: Size) -> Size? { packing.party_at(@layout, index) }

pub fn Plan.available_count(self) -> Int { @verdicts.count(verdict => verdict.is_available()) }

pub fn Plan.reserved_names(self) -> List<Text> {
  claim result.size == @reserved.size
  claim every index, seat in @seats { result.has(seat.name) == @reserved.has(index) }

  @names_of(@reserved)
}

// Returns the reserved seats that are flagged.
pub fn Plan.flagged_names(self) -> List<Text> {
  claim result.size == @reserved.count(index => @verdicts[index].is_flagged())
  claim every index, seat in @seats {
    result.has(seat.name) == (@reserved.has(index) and @verdicts[index].is_flagged())
  }

  @names_of(@reserved.filter(index => @verdicts[index].is_flagged()))
}

// Returns the reserved seats that are kept.
pub fn Plan.kept_names(self) -> List<Text> {
  claim result.size == @reserved.count(index => @seats[index].is_kept)
  claim every index, seat in @seats {
    result.has(seat.name) == (@reserved.has(index) and seat.is_kept)
  }

  @names_of(@reserved.filter(index => @seats[index].is_kept))
}

// A kept chair has lapsed if it isn't reserved, as when a move has left it rejected or off the
// plan.
pub fn Plan.lapsed(self) -> List<ChairId> {
  // Nobody loses the seat that they asked for without its being listed, and no other is listed.
  claim every chair: ChairId {
    result.has(chair)
      == (@room.blocks.get(chair.block) is some(block)
        and promises.has_chair(block, chair.slot)
        and block.kept.has(chair.slot)
        and every index in @reserved { @seats[index].chair != chair })
  }

  seating.kept_chairs(@room)
    .filter(chair => not @reserved.any(index => @seats[index].chair == chair))
}

pub fn Plan.names_with(self, status: Status) -> List<Text> {
  claim every index, seat in @seats { result.has(seat.name) == (@status_of(index) == status) }

  @names_of(@every_seat().filter(index => @status_of(index) == status))
}

// Returns a party's seats of one kind. With no party, they're the seats outside every run.
pub fn Plan.names_for(self, party: Size?, status: Status) -> List<Text> {
  claim every index, seat in @seats {
    result.has(seat.name) == (@party_at(index) == party and @status_of(index) == status)
  }

  @names_of(
    @every_seat().filter(index => @party_at(index) == party and @status_of(index) == status)
  )
}

fn Plan.every_seat(self) -> List<Size> { List.filled_by(@seats.size, index => Size(index)) }

// Returns the names row by row, as an usher would look for them.
fn Plan.names_of(self, indexes: [Size]) -> List<Text> {
  require indexes.all(index => index < @seats.size)
  claim result.size == indexes.size
  claim every index, seat in @seats { result.has(seat.name) == indexes.has(index) }

  indexes.sorted_by(index => @seats[index].chair.slot.row).map(index => @seats[index].name)
}

pub fn Plan.find_seat(self, name: Str) -> Size? {
  claim every index, seat in @seats { (result == index) == (seat.name == name) }

  @seats.find_where(seat => seat.name == name)
}

// Returns none for a chair that isn't on the plan.
pub fn Plan.seat_of(self, chair: ChairId) -> Size? {
  @seats.find_where(seat => seat.chair == chair)
}

// Returns the widest part of something that can get in the way.
pub fn Plan.outline_of(self, blocker: Blocker) -> Column {
  match blocker {
    :sitter(index) => bodies.seated(@room, @seats[index].at).body()
    :pillar(index) => bodies.pillar_column(@room.pillars[index])
    :lectern => bodies.lectern(@room)
    :speaker => bodies.speaker(@room).body()
    :interpreter => bodies.interpreter_reach(@room)
  }
}
