import ./room { Room }
import ./samples { room_with_chairs }

expect metres(5) == "0.05 m" and metres(1230) == "12.30 m"
expect [listed([]), listed(["a"]), listed(["a", "b", "c"])] == ["", "a", "a, b and c"]

test "a height takes “an” if it's said with a vowel first" {
  expect List.filled_by(101, a_height_of).filter(it => not it.starts_with("a "))
    == [8, 11, 18, 80, 81, 82, 83, 84, 85, 86, 87, 88, 89].map(height => "an {height} cm")
}

fn five_abreast(requested: Int) -> Plan {
  Plan(Room { ..room_with_chairs([300, 400, 500, 600, 700].map(x => (x, 500))), requested })
}

test "the outcome gives the number reserved, or the shortfall" {
  expect outcome(five_abreast(0)) == "No seats requested"
  expect outcome(five_abreast(1)) == "1 seat reserved"
  expect outcome(five_abreast(5)) == "5 seats reserved"
  expect outcome(five_abreast(7)) == "2 short: 5 of 7 seats reserved"
}

test "a reason names what's to blame, and the limit that was passed" {
  plan = five_abreast(0)
  crowd: List<Blocker> = [:sitter(0), :sitter(1), :sitter(2), :sitter(3), :sitter(4)]
  reasons: List<Reason> = [
    :signing_blocked([:sitter(2), :pillar(0), :lectern]),
    :signing_blocked(crowd),
    :speaker_hidden([:sitter(0), :sitter(4)]),
    :screen_hidden([:speaker, :interpreter]),
    :glare([0, 2]),
    :speaker_swing(31),
    :screen_swing(44),
    :turn(75),
    :too_far(1104),
    :round_interpreter(82),
    :round_screen(63),
  ]

  expect reasons.map(reason => explain(reason, plan)) == [
    "The signing space is blocked by pillar 1, the lectern and the person in A3.",
    "The signing space is blocked by the people in A1, A2, A3 and 2 more seats.",
    "The speaker’s face is hidden by the people in A1 and A5.",
    "The screen is partly hidden by the speaker and the interpreter.",
    "The interpreter is against the light of window 1 and window 3.",
    "The eyes swing 31° to the speaker, and the limit is 25°.",
    "The eyes swing 44° to the screen, and the limit is 40°.",
    "The head turns 75° to the interpreter, and the limit is 60°.",
    "The interpreter is 11.04 m away, and the limit is 10.00 m.",
    "The interpreter is seen 82° from straight in front, and the limit is 75°.",
    "The screen is seen 63° from straight in front, and the limit is 60°.",
  ]
}
