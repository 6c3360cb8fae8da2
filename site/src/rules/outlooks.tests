import ./fixtures { goat_plan, indebted_farm, largest_farm, ruined_farm, still_farm }
import ./plans { Shares }

test "ten years' totals, worked by hand" {
  outlook = outlook_for(still_farm(), goat_plan, 8)

  // Each goat earns 100,000 and costs 5,000. The dzud's dead are paid for in the year they die.
  expect outlook.total_cash() == 7 * 13_300_000 + 6_300_000 + 2 * 6_650_000
  expect outlook.leanest_year() == 8
  expect outlook.short_years() == [8, 9, 10]
  expect (outlook.final_heads(), outlook.final_worth()) == (70, 7_000_000)
  expect outlook.cash_and_herd() == 119_700_000
  expect outlook.herds().map(herd => herd.goats.heads())
    == [140, 140, 140, 140, 140, 140, 140, 140, 70, 70, 70]
}

test "a year that just covers the living costs isn't short" {
  outlook = outlook_for(Farm { ..still_farm(), living_costs: 13_300_000 }, goat_plan, none)
  expect outlook.short_years() == []
  expect outlook.leanest_year() == 1
}

test "a forced sale doesn't hide the leanest year" {
  // The dzud leaves 90 goats, and ten of them fetch far more than any later year brings.
  var farm = indebted_farm(16_000_000)
  (farm.stocks.goats.losses.dzud_fed, farm.stocks.goats.trade.grown_price) = (10, 1_000_000)
  farm.stocks.goats.trade.upkeep = 70_000
  outlook = outlook_for(farm, goat_plan, 1)
  expect (outlook.cash_in(1).unforced(), outlook.cash_in(1).net()) == (-58_000, 6_942_000)
  expect (outlook.cash_in(2).net(), outlook.leanest_year()) == (304_000, 1)
}

test "a herd that grows past the pasture overgrazes at once, but one that just fills it doesn't" {
  // They graze 120 sheep units today, and 140 from the first autumn on.
  var farm = still_farm()
  plan = Plan { ..goat_plan, years_to_get_there: 10 }
  farm.land.pasture = 140
  expect outlook_for(farm, plan, none).overgrazing_years() == []
  farm.land.pasture = each(139, 120, 100)
  expect outlook_for(farm, plan, 4).overgrazing_years() == [1, 2, 3]
}

test "a herd that stays as large as it is today is excused until the plan's chosen year" {
  var farm = still_farm()
  farm.stocks.goats.feeding.grazing_young = 1.0
  farm.land.pasture = 139
  expect outlook_for(farm, Plan { ..goat_plan, years_to_get_there: 8 }, none).overgrazing_years()
    == [8, 9, 10]
}

test "any figures that can be entered give totals" (
  farm: Farm,
  plan: Plan,
  dzud_year: YearNumber?,
) {
  outlook = outlook_for(farm, plan, dzud_year)
  expect outlook.cash_and_herd() >= outlook.total_cash()
}

test "the largest figures don't overflow" {
  farm = largest_farm(each(1..=5), if each(true, false) { 20.0 } else { 0.1 })
  plan = Plan {
    ..goat_plan,
    shares: Shares { goats: 100, sheep: 0, cattle: 0, horses: 0 },
    years_to_get_there: 10,
    thinning: each(0, 100),
  }

  expect outlook_for(farm, plan, 10).cash_and_herd() > 0
}

test "the largest costs and debt don't overflow" {
  var farm = ruined_farm(each(1..=5), 0.1)
  farm.finances.forced_price = each(0, 100)
  outlook = outlook_for(farm, Plan { ..goat_plan, years_to_get_there: 10 }, 10)
  expect outlook.lowest_balance() == -1_000_000_000 and outlook.years_without().size == 10
  expect outlook.years.sum(year => year.balance.gone_without)
    == 10_000_000_000 - outlook.total_cash()
}
