import ./example { example_farm }
import ./farms { Census }
import ./fixtures { goat_farm, goat_plan, still_farm }

test "the allowance moves in even steps, and then stays" {
  shares = goat_plan.shares.slide(:goats, 30).slide(:sheep, 15)
  plan = Plan { ..goat_plan, shares, years_to_get_there: 3 }
  years: List<YearNumber> = [1, 2, 3, 4]
  expect years.map(year => allowance(goat_farm, plan, :goats, year)) == [900, 750, 600, 600]
  expect years.map(year => allowance(goat_farm, plan, :sheep, year)) == [100, 200, 300, 300]
}

test "if today's herd fits the pasture, so do each year's allowances" (drawn: Plan, rest: Species) {
  // The herd and the shares both just fill the pasture, which leaves no room for rounding.
  var farm = example_farm
  farm.stocks.goats.census.females[5] = 26
  expect grazing_today(farm) == farm.land.capacity()
  shares = drawn.shares.slide(rest, drawn.shares.at(rest) + drawn.shares.rested())
  for year in 1..=year_count {
    expect Species.all.sum(species => allowance(farm, Plan { ..drawn, shares }, species, year))
      <= farm.land.capacity()
  }
}

test "half of the hay that's left keeps until the next winter" {
  years = forecast(goat_farm, goat_plan, none)
  expect years[0].hay == Haystack { stored: 2000, needed: 1400 }
  expect years[1].hay == Haystack { stored: 2300, needed: 1550 }
}

test "a dzud takes four winters' hay, and kills by how much is missing" {
  year = forecast(goat_farm, goat_plan, 1)[0]
  expect year.hay == Haystack { stored: 2000, needed: 5600 }

  // 35% fed is 65% of the way from a loss of 30% to one of 70%, which is 56% of 140.
  expect (year.fed, year.flocks.goats.died.heads()) == (35, 78)
}

test "no more hay is bought than is for sale" {
  year = forecast(goat_farm, Plan { ..goat_plan, hay_bought: 50 }, 1)[0]
  expect (year.hay_bought, year.hay.stored) == (3, 5000)
}

test "a herd that has outgrown the pasture winters badly, though it has hay" {
  var farm = goat_farm
  farm.land.pasture = 84
  year = forecast(farm, goat_plan, none)[0]
  expect (year.fed, year.flocks.goats.died.heads()) == (80, 17)
}

test "however small the pasture, losses stop at the figure for no hay" {
  var farm = goat_farm
  (farm.land.pasture, farm.land.hay_cut) = each((1, 2), (1, 0), (200, 0))
  expect forecast(farm, goat_plan, none)[0].heads_lost() == 140 * 20 / 100
  expect forecast(farm, goat_plan, 1)[0].heads_lost() == 140 * 70 / 100
}

test "overgrazing is judged by the herd that goes into each winter" {
  var farm = still_farm()
  (farm.land.pasture, farm.land.hay_cut) = (70, 10)

  // They graze 120 sheep units, then 140 once the young have grown, and 70 after the dzud.
  expect forecast(farm, goat_plan, 2)[..3].map(year => year.fed) == [58, 50, 100]
}

test "each species needs its own hay" {
  ordinary = 400 * 14 + 160 * 10 + 22 * 220 + 22 * 30
  expect forecast(example_farm, goat_plan, none)[0].hay.needed == ordinary
  expect forecast(example_farm, goat_plan, 1)[0].hay.needed == 4 * ordinary
}

test "a small flock has its losses over the years, whatever the other species lose" {
  var farm = still_farm()
  farm.stocks.goats.census = Census { females: [0, 0, 0, 0, 0, 20], males: [0; 6] }
  farm.stocks.goats.losses.ordinary_fed = 2
  farm.stocks.sheep = farm.stocks.goats

  // No one winter takes as much as half an animal.
  species = each(Species.goats, :sheep)
  expect forecast(farm, goat_plan, none).map(year => year.flocks.at(species).died.heads())
    == [0, 1, 0, 1, 0, 0, 1, 0, 0, 1]
}

test "one mother at 40% has her young over the years, and they take turns by sex" {
  var farm = still_farm()
  farm.stocks.goats.census = Census { females: [0, 0, 0, 0, 0, 1], males: [0, 0, 0, 0, 0, 1] }
  (farm.stocks.goats.breeding.age, farm.stocks.goats.breeding.rate) = (5, 40)

  years = forecast(farm, goat_plan, none)
  expect years[..7].map(year => year.flocks.goats.born) == [0, 1, 0, 1, 0, 0, 1]
  expect years[6].flocks.goats.closing
    == Flock { females: [1, 0, 0, 0, 0, 2], males: [0, 0, 0, 1, 0, 1] }
}

test "a dzud changes nothing in the years before it" {
  dzud_year = each(1..=year_count)
  calm = forecast(goat_farm, goat_plan, none)
  struck = forecast(goat_farm, goat_plan, dzud_year)
  expect struck[..dzud_year - 1] == calm[..dzud_year - 1]
  expect struck[dzud_year - 1].flocks.goats.died.heads()
    > calm[dzud_year - 1].flocks.goats.died.heads()
}

test "hay changes nothing for a species that's given none, until the money changes a forced sale" (
  drawn: Farm,
  plan: Plan,
  dzud_year: YearNumber?,
  species: Species,
) {
  // In the example family the other species are sure to want the hay.
  for start in [drawn, example_farm] {
    var farm = copy start
    farm.stocks.at(species).feeding.hay_kilograms = 0

    // At 0% nothing is sold by force, so all ten years are compared.
    for forced_price in [start.finances.forced_price, 0] {
      farm.finances.forced_price = forced_price
      without = forecast(farm, Plan { ..plan, hay_bought: 0 }, dzud_year)
      for at, year in forecast(farm, plan, dzud_year) {
        (one, other) = (year.flocks.at(species), without[at].flocks.at(species))
        expect FlockYear { ..one, forced: other.forced, closing: other.closing } == other
        if forced_price > 0 and one.forced != other.forced { break }
        expect one == other
      }
    }
  }
}

test "any figures that can be entered give ten years" (
  farm: Farm,
  plan: Plan,
  dzud_year: YearNumber?,
) {
  expect forecast(farm, plan, dzud_year).size == 10
}
