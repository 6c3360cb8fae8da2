const shares = Shares { goats: 40, sheep: 30, cattle: 10, horses: 10 }

test "a smaller share leaves pasture to rest" {
  expect shares.slide(:goats, 25) == Shares { ..shares, goats: 25 }
  expect shares.slide(:goats, 25).rested() == 25
}

test "a larger share takes rested pasture first" {
  expect shares.slide(:horses, 20) == Shares { ..shares, horses: 20 }
}

test "once none is resting, a larger share takes from the others in proportion" {
  expect shares.slide(:goats, 75) == Shares { goats: 75, sheep: 15, cattle: 5, horses: 5 }
  expect shares.slide(:cattle, 100) == Shares { goats: 0, sheep: 0, cattle: 100, horses: 0 }
}

test "a species with no share isn't handed one by rounding" {
  expect Shares { goats: 33, sheep: 33, cattle: 34, horses: 0 }.slide(:goats, 50)
    == Shares { goats: 50, sheep: 25, cattle: 25, horses: 0 }
}
