// Finds the runs of chairs that a party could sit in.
import ./packing { Run }
import ./party_promises { suits }
import ./room { CompanionCount, DeafCount, Party }
import ./seating { Seat }

// Returns every run that each party could have to itself.
pub fn choices_for(parties: [Party], seats: [Seat], is_available: [Bool]) -> List<List<Run>> {
  require is_available.size == seats.size

  parties.map(party => runs_for(party.deaf, party.companions, seats, is_available))
}

fn runs_for(
  deaf: DeafCount,
  companions: CompanionCount,
  seats: [Seat],
  is_available: [Bool],
) -> List<Run> {
  require is_available.size == seats.size
  claim never panics
  claim every run: Run {
    result.has(run) == suits(run, deaf, companions, seats, is_available)
  }

  size = deaf + companions
  var runs = List<Run>()
  for start in 0..seats.size - size + 1 {
    invariant every run: Run {
      runs.has(run) == (run.start < start and suits(run, deaf, companions, seats, is_available))
    }

    end = start + size
    cost = is_available[start..end].count(it => it)
    if cost >= deaf and are_free_neighbours(seats[start..end]) {
      runs.push(Run { start, end, cost })
    }
  }

  runs
}

fn are_free_neighbours(seats: [Seat]) -> Bool {
  for position, seat in seats {
    (first, chair) = (seats[0].chair, seat.chair)
    is_in_line = chair.block == first.block
      and chair.slot.row == first.slot.row
      and chair.slot.column.checked_sub(first.slot.column) == position
    if seat.is_taken or seat.is_kept or not is_in_line { return false }
  }

  true
}
