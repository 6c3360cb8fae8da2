import ./finances { Finances }
import ./fixtures { goat_farm, goat_plan }
import ./forecasts { forecast }
import ./plans { Plan }

fn first_cash(farm: Farm, plan: Plan) -> Cash { forecast(farm, plan, none)[0].cash }

test "a year's cash, worked by hand" {
  cash = first_cash(goat_farm, Plan { ..goat_plan, hay_bought: 2 })

  // 126 goats are combed, 54 are milked and 19 grown ones are sold.
  expect cash.earnings.goats == Earnings { fiber: 12_600_000, milk: 1_080_000, sales: 1_900_000 }
  expect (cash.upkeep, cash.hay, cash.meat) == (700_000, 600_000, 0)
  expect cash.net() == 14_280_000
}

test "every tonne of hay that's bought is paid for, and none that wasn't for sale" {
  var farm = goat_farm
  farm.land.hay_for_sale = 900
  (wanted, cost) = each((0, 0), (9, 2_700_000), (900, 270_000_000), (1000, 270_000_000))
  expect first_cash(farm, Plan { ..goat_plan, hay_bought: wanted }).hay == cost
}

test "meat that the herd can't give is bought" {
  var farm = goat_farm
  farm.stocks.sheep.household_use = 3
  expect first_cash(farm, goat_plan).meat == 300_000
}

test "twins don't double the milk, and a dry mother gives none" {
  var farm = goat_farm
  farm.stocks.goats.breeding.rate = 200
  expect first_cash(farm, goat_plan).earnings.goats.milk == 1_080_000
  farm.stocks.goats.breeding.rate = 50
  expect first_cash(farm, goat_plan).earnings.goats.milk == 540_000
}

test "young animals are worth their own price" {
  stock = goat_farm.stocks.goats
  expect worth(stock.census.flock(), stock) == 70 * 100_000 + 70 * 40_000
}

test "interest is on the debt less the savings, rounded down, and savings earn none" {
  (savings, debt, interest) = each((0, 1_000_004, 240_000), (5, 30, 6), (30, 5, 0))
  farm = Farm { ..goat_farm, finances: Finances { savings, debt, interest: 24 } }
  cash = first_cash(farm, goat_plan)
  expect (cash.interest, cash.net()) == (interest, 14_880_000 - interest)
}
