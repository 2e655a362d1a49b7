// Chooses the seats to reserve.
import ./glance { Glance }
import ./promises
import ./room { Limits }
import ./verdict { Verdict }

// `chosen` has indexes into the verdicts, in the order that the seats were set out.
pub data Reservation { chosen: List<Size>, shortfall: Size }

pub fn reserve(verdicts: [Verdict], requested: Size, limits: Limits) -> Reservation {
  spec available = verdicts.count(verdict => verdict.is_available())
  claim result.chosen.size == min(requested, available)
  claim result.chosen.size + result.shortfall == requested
  claim every index in result.chosen { index < verdicts.size and verdicts[index].is_available() }

  // No seat is counted twice.
  claim every index in result.chosen { result.chosen.count(other => other == index) == 1 }
  claim promises.are_best_seats(result.chosen, verdicts, limits)

  var chosen = List<Size>()
  for index, verdict in verdicts {
    invariant every earlier in chosen { earlier < index and verdicts[earlier].is_available() }
    invariant every seat: Size { chosen.count(other => other == seat) <= 1 }
    invariant every seat in 0..index { not verdicts[seat].is_available() or chosen.has(seat) }

    if verdict.is_available() { chosen.push(index) }
  }

  // A view with room to spare comes before an easier one that depends on who sits nearby.
  chosen.sort_by(index => (verdicts[index].is_flagged(), effort(verdicts[index].glance, limits)))
  spec ranked = chosen
  prove every later in 0..ranked.size {
    every earlier in 0..later {
      not promises.is_better(verdicts[ranked[later]], verdicts[ranked[earlier]], limits)
    }
  }

  prove every seat, verdict in verdicts { not verdict.is_available() or ranked.has(seat) }
  chosen.truncate(requested)
  prove promises.are_best_seats(chosen, verdicts, limits)
  chosen.sort()
  Reservation { shortfall: requested - chosen.size, chosen }
}

// Adds up the share of each limit that a seat uses, in thousandths.
fn effort(angles: Glance, limits: Limits) -> Int {
  angles.to_speaker * 1000 / limits.speaker_swing
    + (angles.to_screen else 0) * 1000 / limits.screen_swing
    + angles.turn * 1000 / limits.turn
    + angles.distance * 1000 / limits.distance
}
