// Each of these is a run of one seat.
fn seats(starts: [Size], cost: Size = 1) -> List<Run> {
  starts.map(start => Run { start, end: start + 1, cost })
}

fn starts(layout: [Run?]) -> Text {
  layout.map(given => if given is some(run) { "{run.start}" } else { "-" }).join(" ")
}

test "a party moves to let a later one in, but never gives up its seats for it" {
  expect starts(admit([seats([0, 1]), seats([0]), seats([0, 1]), [], seats([2])])) == "1 0 - - 2"
}

test "an earlier party has its choice first, if the later ones still fit" {
  choices = [seats([3, 2, 1, 0]), seats([2, 0, 1]), seats([3])]
  expect starts(settle(choices, admit(choices), 3)) == "2 0 3"
}

test "a party gets the first choice that's within the budget, however far down that is" {
  dear = each(0..20)
  all = List.filled_by(20, start => Size(19 - start))
  choices = [seats(all[..dear], cost: 2) + seats(all[dear..])]
  expect starts(settle(choices, admit(choices), 1)) == "{19 - dear}"
  expect starts(settle(choices, admit(choices), 2)) == "19"
}
