// Which are marked, among plans that fit the pasture and then plans that don't.
fn marked(fitting: [Int], overgrazing: [Int]) -> List<Bool> {
  all = fitting.map(value => Score { value, faults: Faults {} })
    + overgrazing.map(value => Score { value, faults: Faults { overgrazes: true } })
  all.map(score => is_best(score, all))
}

test "plans that tie for best are all marked, unless there's no other that fits the pasture" {
  expect marked([5, 5, 3], [9, 5]) == [true, true, false, false, false]
  expect marked([5, 5], [each(1, 9)]) == [false, false, false]
}

test "a plan isn't marked for being the only one that fits the pasture" {
  expect marked([5], [1, 9]) == [false, false, false]
  expect marked([], [1, 9]) == [false, false]
}

test "a plan that goes without is neither marked nor counted, whether or not it overgrazes" {
  hungry = Score {
    value: each(1, 9),
    faults: Faults { goes_without: true, overgrazes: each(true, false) },
  }

  (better, worse) = (Score { value: 5, faults: Faults {} }, Score { value: 3, faults: Faults {} })
  expect [hungry, better, worse].map(score => is_best(score, [hungry, better, worse]))
    == [false, true, false]
  expect not is_best(better, [hungry, better])
}
