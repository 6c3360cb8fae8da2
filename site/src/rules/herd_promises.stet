// The rules that tie the four species together, and each year to the one before. Like those in
// promises.stet, they call none of the code that they judge.
import ./animals { Species }
import ./farms { Farm, Stock }
import ./flocks { age_count }
import ./forecasts { Herd, Year }
import ./plans { Plan, YearNumber }
import ./promises { grazing, heads }
import ./winters { Winter }

pub spec fn are_kept(year: Year, farm: Farm, plan: Plan) -> Bool {
  year.hay_bought == min(plan.hay_bought, farm.land.hay_for_sale)
    and is_fed_by_hay_and_grass(year, farm)
    and every species: Species {
      flock = year.flocks.at(species)
      promises.are_kept(flock, farm.stocks.at(species), year.winter, year.fed)
        and moves_in_even_steps(flock.allowance, farm, plan, species, year.number)
    }
}

// Every species is thinned by the plan's percentage in the year before the dzud, and in no other.
pub spec fn thins_before_the_dzud(
  year: Year,
  farm: Farm,
  plan: Plan,
  dzud_year: YearNumber?,
) -> Bool {
  is_thinned_by(year, farm, if dzud_year == year.number + 1 { plan.thinning } else { 0 })
}

pub spec fn is_thinned_by(year: Year, farm: Farm, percent: Int) -> Bool {
  every species: Species {
    promises.is_thinned_by(year.flocks.at(species), farm.stocks.at(species), percent)
  }
}

// The first year opens with the animals that were entered, the savings less the debt, and no old
// hay.
pub spec fn starts_from_the_count(year: Year, farm: Farm) -> Bool {
  year.balance.opening == farm.finances.savings - farm.finances.debt
    and year.hay.stored == new_hay(year, farm)
    and every species: Species {
      (opening, census) = (year.flocks.at(species).opening, farm.stocks.at(species).census)
      every age in 0..age_count {
        opening.females[age] == census.females[age] and opening.males[age] == census.males[age]
      }
    }
}

// Each other year opens where the last closed, with as much of its leftover hay as keeps.
pub spec fn follows(year: Year, last: Year, farm: Farm) -> Bool {
  kept = max(0, last.hay.stored - last.hay.needed) * farm.land.hay_that_keeps / 100
  year.balance.opening == last.balance.closing
    and year.hay.stored == kept + new_hay(year, farm)
    and every species: Species {
      year.flocks.at(species).opening == last.flocks.at(species).closing
    }
}

pub spec fn new_hay(year: Year, farm: Farm) -> Int { (farm.land.hay_cut + year.hay_bought) * 1000 }

// Every animal needs its own species' hay, and more in a dzud.
pub spec fn hay_for(herd: Herd, farm: Farm, winter: Winter) -> Int {
  ordinary = heads(herd.goats) * farm.stocks.goats.feeding.hay_kilograms
    + heads(herd.sheep) * farm.stocks.sheep.feeding.hay_kilograms
    + heads(herd.cattle) * farm.stocks.cattle.feeding.hay_kilograms
    + heads(herd.horses) * farm.stocks.horses.feeding.hay_kilograms
  if winter == :dzud { ordinary * farm.land.dzud_hay_multiple.units / 10 } else { ordinary }
}

pub spec fn grass_for(herd: Herd, farm: Farm) -> Int {
  grazing(herd.goats, farm.stocks.goats)
    + grazing(herd.sheep, farm.stocks.sheep)
    + grazing(herd.cattle, farm.stocks.cattle)
    + grazing(herd.horses, farm.stocks.horses)
}

// It's the herd that goes into this winter that has to be fed. How well it's fed is the share of
// its hay that there is, times the share of its grass.
spec fn is_fed_by_hay_and_grass(year: Year, farm: Farm) -> Bool {
  herd = Herd {
    goats: year.flocks.goats.opening,
    sheep: year.flocks.sheep.opening,
    cattle: year.flocks.cattle.opening,
    horses: year.flocks.horses.opening,
  }

  hay = percent_met(year.hay.stored, year.hay.needed)
  grass = percent_met(farm.land.pasture * 10, grass_for(herd, farm))
  year.hay.needed == hay_for(herd, farm, year.winter) and year.fed == hay * grass / 100
}

pub spec fn percent_met(available: Int, needed: Int) -> Int {
  if needed <= available or needed <= 0 { 100 } else { available * 100 / needed }
}

// A species' allowance lies on a straight line from what it grazes today to its share of the
// pasture, rounded down to a tenth of a sheep unit. From the plan's chosen year on, it is that
// share.
pub spec fn moves_in_even_steps(
  allowance: Int,
  farm: Farm,
  plan: Plan,
  species: Species,
  number: Int,
) -> Bool {
  today = grazing_today(farm.stocks.at(species))
  share = farm.land.pasture * 10 * plan.shares.at(species) / 100
  steps = plan.years_to_get_there
  if number >= steps { return allowance == share }
  0 <= today * (steps - number) + share * number - allowance * steps < steps
}

pub spec fn grazing_today(stock: Stock) -> Int {
  (census, age) = (stock.census, stock.breeding.age)
  (census.females[age..].sum() + census.males[age..].sum()) * stock.feeding.grazing_grown.units
    + (census.females[..age].sum() + census.males[..age].sum()) * stock.feeding.grazing_young.units
}

pub spec fn grass_today(farm: Farm) -> Int {
  grazing_today(farm.stocks.goats)
    + grazing_today(farm.stocks.sheep)
    + grazing_today(farm.stocks.cattle)
    + grazing_today(farm.stocks.horses)
}

spec fn grass_after(year: Year, farm: Farm) -> Int {
  grazing(year.flocks.goats.closing, farm.stocks.goats)
    + grazing(year.flocks.sheep.closing, farm.stocks.sheep)
    + grazing(year.flocks.cattle.closing, farm.stocks.cattle)
    + grazing(year.flocks.horses.closing, farm.stocks.horses)
}

// The herd that's left after the autumn's sales needs more grazing than the pasture has. One that's
// already too large today is excused before the plan's chosen year, if it grazes no more than
// today.
pub spec fn overgrazes(year: Year, farm: Farm, plan: Plan) -> Bool {
  (left, today, pasture) = (grass_after(year, farm), grass_today(farm), farm.land.pasture * 10)
  is_excused = today > pasture and year.number < plan.years_to_get_there and left <= today
  left > pasture and not is_excused
}

// Rounding never builds up. Over these years, a species' deaths and its births are each the nearest
// whole number to the exact total, and the young are half female, with an odd one a daughter.
pub spec fn round_fairly(years: [Year], farm: Farm) -> Bool {
  every species: Species {
    -5000 <= deaths_owed(years, farm, species) < 5000
      and -50 <= births_owed(years, farm, species) < 50
      and 0 <= daughters_ahead(years, species) <= 1
  }
}

pub spec fn deaths_owed(years: [Year], farm: Farm, species: Species) -> Int {
  years.sum(year => {
    flock = year.flocks.at(species)
    promises.deaths_owed(
      flock.opening,
      flock.died,
      farm.stocks.at(species).losses,
      year.winter,
      promises.own_feed(farm.stocks.at(species), year.fed),
    )
  })
}

pub spec fn births_owed(years: [Year], farm: Farm, species: Species) -> Int {
  years.sum(
    year => promises.births_owed(year.flocks.at(species), farm.stocks.at(species), year.winter)
  )
}

pub spec fn daughters_ahead(years: [Year], species: Species) -> Int {
  years.sum(year => promises.daughters_ahead(year.flocks.at(species)))
}
