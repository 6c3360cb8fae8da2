import ./example { example_farm }
import ./finances { Finances }
import ./fixtures { goat_plan, still_farm }
import ./forecasts { Year, forecast }
import ./notebooks { example_notebook }
import ./plans { YearNumber }

// The example family's ten years under "Sheep and hay".
fn example_years(finances: Finances, dzud_year: YearNumber?) -> List<Year> {
  forecast(Farm { ..example_farm, finances }, example_notebook().draft, dzud_year)
}

test "a family with nothing to sell spends its savings, borrows, and then goes without" {
  // The goats bring 13.3 million a year, which is 3 million too little.
  finances = Finances { savings: 5_000_000, debt: 1_000_000, most_owed: 6_000_000, interest: 10 }
  years = forecast(Farm { ..still_farm(), living_costs: 16_300_000, finances }, goat_plan, none)
  expect years[..5].map(
    year => (year.cash.interest, year.balance.gone_without, year.balance.closing)
  )
    == [
      (0, 0, 1_000_000),
      (0, 0, -2_000_000),
      (200_000, 0, -5_200_000),
      (520_000, 2_720_000, -6_000_000),
      (600_000, 3_600_000, -6_000_000),
    ]
}

test "a debt that's past the limit today is paid off as the cash comes" {
  years = example_years(Finances { ..example_farm.finances, debt: 40_000_000 }, none)
  expect years[0].cash.interest == 7_200_000
  expect years[0].balance == Balance { opening: -30_000_000, gone_without: 0, closing: -21_832_500 }
  expect years[2].balance.closing == 3_310_630
}
