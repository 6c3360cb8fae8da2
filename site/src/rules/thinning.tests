// Selling before a dzud, over the ten years.
import ./animals { Species }
import ./example { example_farm }
import ./farms { Farm }
import ./fixtures { example_years, pinched_farm }
import ./flocks { Flock }
import ./forecasts { Year, forecast }
import ./notebooks { example_notebook }
import ./plans { Plan, YearNumber, year_count }
import ./seasons { FlockYear }

// How many goats, sheep, cattle and horses there are in one part of a year's record.
fn heads(year: Year, part: fn(FlockYear) -> Flock) -> List<Int> {
  Species.all.map(species => Int(part(year.flocks.at(species)).heads()))
}

test "a fifth of the example's herd is sold in year 4, and year 5's dzud kills fewer" {
  (years, unthinned) = (example_years(5, thinning: 20), example_years(5))
  expect years[..3] == unthinned[..3]
  expect heads(years[3], flock => flock.after_usual) == [351, 300, 17, 13]
  expect heads(years[3], flock => flock.thinned) == [70, 60, 3, 2]
  expect heads(years[3], flock => flock.planned()) == [166, 143, 6, 4]
  expect years[3].cash.net() == 65_471_550
  expect (years[4].heads_lost(), unthinned[4].heads_lost()) == (114, 187)
}

test "thinning's money is in before any forced sale is reckoned" {
  (thinning, planned, forced, closing) =
    each((0, 0, 23, 16_200), (5, 9, 10, 9200), (10, 19, 0, 219_200))
  plan = Plan { ..example_notebook().draft, hay_bought: 0, thinning }
  year = forecast(pinched_farm(), plan, 2)[0]
  expect (year.flocks.goats.planned().heads(), year.heads_forced()) == (planned, forced)
  expect year.balance.closing == closing
}

test "thinning changes no earlier year, and none at all with no dzud or with one in year 1" (
  drawn: Farm,
  plan: Plan,
  dzud_year: YearNumber?,
) {
  unchanged = if dzud_year is some(year) and year > 1 { year - 2 } else { year_count }
  for farm in [drawn, example_farm] {
    expect forecast(farm, plan, dzud_year)[..unchanged]
      == forecast(farm, Plan { ..plan, thinning: 0 }, dzud_year)[..unchanged]
  }
}
