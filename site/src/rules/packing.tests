fn run(start: Size, end: Size, cost: Size) -> Run { Run { start, end, cost } }

test "a party gives up its cheapest run when another has nowhere else to go" {
  expect cheapest([[run(0, 2, 1), run(4, 6, 2)], [], [run(1, 4, 3)]])
    == some([some(run(4, 6, 2)), none, some(run(1, 4, 3))])
}

test "parties that must overlap don't fit, and those that only touch do" {
  expect cheapest([[run(0, 2, 1)], [run(1, 3, 1)]]) is none
  expect cheapest([[run(0, 2, 1)], [run(2, 4, 1)]]) is not none
}

test "eight parties fit a row that has only one order for them" {
  choices = List.filled_by(8, party => List.filled_by(8 - party, at => run(at, at + 1, 1)))
  expect cheapest(choices)?.map(it => it?.start else 99) == [7, 6, 5, 4, 3, 2, 1, 0]
}

type Start = Int where 0 <= it <= 9
type Few = Int where 1 <= it <= 3
type Runs = List<(Start, Few, Few)> where it.size <= 5
type Choices = List<Runs> where it.size <= 5

fn least_cost(choices: [List<Run>], used: List<Run>) -> Int? {
  runs = choices.first() else return used.sum(it => it.cost)
  if runs.is_empty() { return least_cost(choices[1..], used) }
  runs
    .filter(run => used.all(it => it.end <= run.start or run.end <= it.start))
    .filter_map(run => least_cost(choices[1..], used + [run]))
    .min()
}

test "it's as cheap as trying every way" (drawn: Choices) {
  choices = drawn.map(runs => runs.map(((start, size, cost)) => run(start, start + size, cost)))
  expect cheapest(choices).map(layout => total_cost(layout)) == least_cost(choices, [])
}
