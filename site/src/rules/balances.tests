import ./animals { Species }
import ./example { example_farm }
import ./finances { Finances }
import ./fixtures { example_years, goat_plan, indebted_farm, still_farm }
import ./flocks { Flock }
import ./forecasts { Year, forecast }
import ./notebooks { example_notebook }
import ./plans { Plan, YearNumber }

test "a family with nothing to sell spends its savings, borrows, and then goes without" {
  // The goats bring 13.3 million a year, which is 3 million too little.
  finances = Finances { savings: 5_000_000, debt: 1_000_000, most_owed: 6_000_000, interest: 10 }
  years = forecast(Farm { ..still_farm(), living_costs: 16_300_000, finances }, goat_plan, none)
  expect years[..5].map(
    year => (year.cash.interest, year.balance.gone_without, year.balance.closing)
  )
    == [
      (0, 0, 1_000_000),
      (0, 0, -2_000_000),
      (200_000, 0, -5_200_000),
      (520_000, 2_720_000, -6_000_000),
      (600_000, 3_600_000, -6_000_000),
    ]
}

test "a debt that's past the limit today is paid off as the cash comes" {
  years = example_years(none, finances: Finances { ..example_farm.finances, debt: 40_000_000 })
  expect years[0].cash.interest == 7_200_000
  expect years[0].balance == Balance { opening: -30_000_000, gone_without: 0, closing: -21_832_500 }
  expect years[2].balance.closing == 3_310_630
}

// How many goats, sheep, cattle and horses are sold by force, and what they fetch in all.
fn forced(year: Year) -> (List<Int>, Int) {
  (
    Species.all.map(species => Int(year.flocks.at(species).forced.heads())),
    year.cash.earnings.sum(earnings => earnings.forced_sales),
  )
}

fn hungry_years(years: [Year]) -> List<YearNumber> {
  years.filter(year => year.balance.gone_without > 0).map(year => year.number)
}

test "after a dzud in year 1 the example family borrows, and then sells its young horses" {
  years = example_years(1)
  expect years[0].balance.closing == -9_036_050 and forced(years[0]) == ([0, 0, 0, 0], 0)

  year = years[1]
  horses = year.flocks.horses
  expect forced(year) == ([0, 0, 1, 9], 3_990_000)
  expect (horses.planned().heads(), horses.forced.young(3), horses.closing.heads()) == (4, 9, 8)
  expect year.flocks.cattle.forced == Flock { males: [0, 0, 1, 0, 0, 0] }
  expect (year.cash.interest, year.cash.net(), year.balance.closing)
    == (2_168_652, 17_796_948, -19_239_102)
  expect hungry_years(years) == []
}

test "after a dzud in year 1 the example family goes without if it sells its goats first" {
  sale_order: [Species; 4] = [:goats, :horses, :cattle, :sheep]
  years = example_years(1, finances: Finances { ..example_farm.finances, sale_order })
  expect forced(years[1]) == ([66, 0, 0, 0], 3_234_000)
  expect hungry_years(years) == [4, 5, 6, 7, 8, 9, 10]
}

test "a debt that's past the limit today doesn't grow in a dzud" {
  year = example_years(1, finances: Finances { ..example_farm.finances, debt: 40_000_000 })[0]
  expect forced(year).0 == [125, 81, 7, 11]
  expect (year.balance.closing, year.balance.gone_without) == (-30_000_000, 4_035_550)
}

test "with no credit, the last animal that's sold can leave savings" {
  year = example_years(1, finances: Finances {})[0]
  expect forced(year) == ([0, 39, 7, 11], 19_120_000) and year.balance.closing == 83_950
}

test "nothing is sold for nothing" {
  years = example_years(1, finances: Finances { ..example_farm.finances, forced_price: 0 })
  for year in years { expect forced(year) == ([0, 0, 0, 0], 0) }
  expect hungry_years(years) == [2, 3, 4]
}

test "one tögrög more sells one goat more, until only the protected ones are left" {
  (living_costs, sold, closing, gone_without) = each(
    (7_840_000, 0, -2_000_000, 0),
    (8_330_000, 10, -2_000_000, 0),
    (8_330_001, 11, -1_951_001, 0),
    (10_000_000, 20, -2_000_000, 1_180_000),
  )
  plan = Plan { ..example_notebook().draft, hay_bought: 0 }
  years = forecast(indebted_farm(living_costs), plan, none)
  expect forced(years[0]) == ([sold, 0, 0, 0], sold * 49_000)
  expect years[0].balance == Balance { opening: -1_000_000, gone_without, closing }
  expect years[1].flocks.goats.opening.heads() == 100 - sold
  if gone_without > 0 {
    expect (years[1].cash.interest, years[1].balance.gone_without) == (480_000, 4_816_000)
  }
}
