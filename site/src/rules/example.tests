import ./forecasts { counted_herd, grazing }
import ./outlooks { outlook_for }
import ./plans { Plan, Shares }

test "the example family fits its pasture, and earns most of its cash from cashmere" {
  expect grazing(example_farm, counted_herd(example_farm)) <= example_farm.land.capacity()

  shares = Shares { goats: 46, sheep: 20, cattle: 16, horses: 18 }
  outlook = outlook_for(example_farm, Plan { shares, years_to_get_there: 1, hay_bought: 0 }, none)
  for year in outlook.years {
    expect year.cash.earnings.goats.fiber * 2 > year.cash.earned()
  }
}
