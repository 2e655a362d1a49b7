import ./room { ChairId, Slot }
import ./samples { at }
import ./seating { Seat }
import ./verdict { Flag }

// Each of these uses two fifths of its default limit.
const middling = Glance {
  to_speaker: 10,
  to_screen: 16,
  turn: 24,
  distance: 400,
  round_interpreter: 30,
  round_screen: 24,
}

const seat = Seat {
  name: "A1",
  at: at(0, 0),
  angle: 0,
  chair: ChairId { block: 0, slot: Slot { row: 0, column: 0 } },
  is_taken: false,
  is_kept: false,
}

fn first_choice(glances: [Glance], limits: Limits = Limits {}) -> List<Size> {
  verdicts = glances.map(glance => Verdict { seat, glance, reasons: [], flags: [] })
  best_of(List.filled_by(verdicts.size, index => Size(index)), 1, verdicts, limits)
}

test "a seat that's easier in any one way goes first, and a tie goes to the earlier seat" {
  easier = each(
    Glance { ..middling, to_speaker: 9 },
    Glance { ..middling, to_screen: 15 },
    Glance { ..middling, turn: 23 },
    Glance { ..middling, distance: 399 },
  )

  expect first_choice([middling, easier, easier]) == [1]
}

// 5° is a fifth of the default limit to the speaker, and 6° is 15% of the one to the screen.
test "a swing counts for its share of the attendee's own limit" {
  glances = [Glance { ..middling, to_speaker: 15 }, Glance { ..middling, to_screen: 22 }]
  expect first_choice(glances) == [1]
  expect first_choice(glances, limits: Limits { speaker_swing: 50 }) == [0]
}

test "how far round a seat is doesn't count in its rank" {
  expect first_choice([middling, Glance { ..middling, round_interpreter: each(0, 75) }]) == [0]
  expect first_choice([middling, Glance { ..middling, round_screen: each(0, 60) }]) == [0]
}

test "either flag puts a seat after the unflagged, and neither it nor both count for more" {
  kinds: List<List<Flag>> = [[:leaning], [:taller], [:leaning, :taller]]
  hard = Verdict { seat, glance: middling, reasons: [], flags: kinds[each(0..3)] }
  easy = Verdict { ..hard, glance: Glance { ..middling, turn: 0 }, flags: kinds[each(0..3)] }
  expect best_of([0, 1], 1, [hard, easy], Limits {}) == [1]
  expect best_of([0, 1], 1, [easy, Verdict { ..hard, flags: [] }], Limits {}) == [1]
}
