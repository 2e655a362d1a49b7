// Compares who sits where with a model that tries every way. It's written from the rules in
// README.md, and shares no code with what it checks.
import random
import ./glance { Glance }
import ./reservation
import ./room { ChairId, Room, Slot }
import ./samples { at, bare_room, with_parties }
import ./seating { Seat }
import ./verdict { Verdict }

type Count = Int where 1 <= it <= 4
type Singles = Int where 0 <= it <= 12

// Two blocks of two rows, with chairs of every kind. Seats differ only in their distance, of which
// there are few, so that ties are common.
fn draw_verdicts(edit dice: random.Rng, keeps_some: Bool) -> List<Verdict> {
  var verdicts = List<Verdict>()
  for block in 0..2 {
    per_row = 2 + dice.below(6)
    for row in 0..2 {
      for column in 0..per_row {
        if dice.below(12) == 0 { continue }
        (chair, is_taken) = (ChairId { block, slot: Slot { row, column } }, dice.below(12) == 0)
        is_kept = keeps_some and not is_taken and dice.below(8) == 0
        seat = Seat { name: "", at: at(0, 0), angle: 0, chair, is_taken, is_kept }
        glance = Glance {
          to_speaker: 0,
          to_screen: none,
          turn: 0,
          distance: 100 + 100 * dice.below(3),
          round_interpreter: 0,
          round_screen: none,
        }

        verdicts.push(match dice.below(6) {
          0 | 1 => Verdict { seat, glance, reasons: [:no_standing_room], flags: [] }
          2 => Verdict { seat, glance, reasons: [], flags: [:leaning] }
          else => Verdict { seat, glance, reasons: [], flags: [] }
        })
      }
    }
  }

  verdicts
}

// Returns the available seats among some, best first.
fn available(seats: [Int], verdicts: [Verdict]) -> List<Int> {
  seats
    .filter(seat => verdicts[seat].reasons.is_empty() and not verdicts[seat].seat.is_taken)
    .sorted_by(seat => (verdicts[seat].flags.size, verdicts[seat].glance.distance, seat))
}

// Returns `size` free chairs from this one rightward, if they're all there.
fn run_from(first: ChairId, size: Int, verdicts: [Verdict]) -> List<Int>? {
  var run = List<Int>()
  for step in 0..size {
    chair = ChairId { ..first, slot: Slot { ..first.slot, column: first.slot.column + step } }
    run.push(try verdicts.find_where(it => {
      it.seat.chair == chair and not it.seat.is_taken and not it.seat.is_kept
    }))
  }

  run
}

// A way has a list of seats for each party, which is empty if it's unseated.
fn every_way(room: Room, verdicts: [Verdict]) -> List<List<List<Int>>> {
  var ways: List<List<List<Int>>> = [[]]
  for party in room.parties {
    var runs = verdicts
      .filter_map(it => run_from(it.seat.chair, party.deaf + party.companions, verdicts))
      .filter(run => available(run, verdicts).size >= party.deaf)
    runs.push([])
    ways = ways.flat_map(way => {
      runs
        .filter(run => not way.any(other => other.any(seat => run.has(seat))))
        .map(run => way + [run])
    })
  }

  ways
}

fn singles(way: [List<Int>], room: Room, verdicts: [Verdict]) -> List<Int> {
  left =
    List.filled_by(verdicts.size, seat => seat).filter(seat => not way.any(run => run.has(seat)))
  best = available(left, verdicts)
  kept = best.filter(seat => verdicts[seat].seat.is_kept)
  others = best.filter(seat => not kept.has(seat))
  kept + others[..min(others.size, room.requested - kept.size)]
}

// The best way has the least of these, which are in the order of README.md's steps.
fn faults(way: [List<Int>], room: Room, verdicts: [Verdict]) -> List<Int> {
  var all = way.map(run => if run.is_empty() { 1 } else { 0 })
  all.push(room.requested - singles(way, room, verdicts).size)
  for party, run in way {
    if run.is_empty() { continue }
    good = available(run, verdicts)
    deaf = good[..room.parties[party].deaf]
    all.push(deaf.sum(seat => verdicts[seat].flags.size))
    all.push(good.size - deaf.size)
    all.push(deaf.sum(seat => verdicts[seat].glance.distance))
    all.push(run[0])
  }

  all
}

test "everyone sits where trying every way would put them" (
  seed: u32,
  count: Count,
  requested: Singles,
) {
  set_time_limit(120s)
  var dice = random.new(seed)
  verdicts = draw_verdicts(edit dice, each(false, true))
  sizes = List.filled_by(count, _ => (1 + dice.below(3), dice.below(3)))
  room = with_parties(bare_room(), sizes, max(requested, verdicts.count(it => it.seat.is_kept)))

  best = every_way(room, verdicts).min_by(way => faults(way, room, verdicts)) else panic("no way")
  var deaf = singles(best, room, verdicts)
  for party, run in best {
    if not run.is_empty() { deaf.extend(available(run, verdicts)[..sizes[party].0]) }
  }

  seats = verdicts.map(it => it.seat)
  layout = reservation.seat_parties(room, seats, verdicts)
  expect layout.map(given => if given is some(run) {
    List.filled_by(run.end - run.start, step => run.start + step)
  } else {
    List<Int>()
  }) == best

  expect reservation.reserve(room, seats, verdicts, layout).map(seat => Int(seat)) == deaf.sorted()
}
