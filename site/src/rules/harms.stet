// What would mislead a family that followed a plan. These are worded from its side and not from the
// rules, so they would show up a rule that's wrong, though the code keeps it. They hold of any year
// that keeps the promises, which `forecast` claims of all ten.
import ./animals { Species }
import ./farms { Farm, Stock }
import ./flocks { age_count }
import ./forecasts { Year }
import ./herd_promises { are_kept, percent_met }
import ./money_promises
import ./plans { Plan }
import ./promises { grazing, heads, loss_rate, own_feed }
import ./seasons { FlockYear }

// Once a plan has got there the herd fits the pasture, unless a species is down to protected stock.
pub proof fn a_plan_never_overgrazes(year: Year, farm: Farm, plan: Plan) {
  require are_kept(year, farm, plan) and year.number >= plan.years_to_get_there
  require every species: Species {
    not is_down_to_protected(year.flocks.at(species), farm.stocks.at(species))
  }

  claim grazing(year.flocks.goats.closing, farm.stocks.goats)
      + grazing(year.flocks.sheep.closing, farm.stocks.sheep)
      + grazing(year.flocks.cattle.closing, farm.stocks.cattle)
      + grazing(year.flocks.horses.closing, farm.stocks.horses)
    <= farm.land.pasture * 10

  prove every species: Species { fits_its_share(year, farm, plan, species) }
  prove fits_its_share(year, farm, plan, :goats) and fits_its_share(year, farm, plan, :sheep)
  prove fits_its_share(year, farm, plan, :cattle) and fits_its_share(year, farm, plan, :horses)
}

spec fn is_down_to_protected(year: FlockYear, stock: Stock) -> Bool {
  0 < heads(year.closing) <= stock.protected.females + stock.protected.males
}

spec fn fits_its_share(year: Year, farm: Farm, plan: Plan, species: Species) -> Bool {
  grazing(year.flocks.at(species).closing, farm.stocks.at(species)) * 10
    <= farm.land.pasture * plan.shares.at(species)
}

// However little hay or grass there is, a dzud takes no more of the animals that have seen a winter
// than the family's worst figure. However much there is, it takes no fewer than its best.
pub proof fn a_dzud_stays_within_the_figures(
  year: Year,
  farm: Farm,
  plan: Plan,
  species: Species,
  age: Int,
) {
  require are_kept(year, farm, plan) and year.winter == :dzud and 1 <= age < age_count

  spec flock = year.flocks.at(species)
  spec losses = farm.stocks.at(species).losses
  spec worst = max(losses.dzud_fed, losses.dzud_unfed)
  claim is_between(flock.died.females[age], flock.opening.females[age], losses.dzud_fed, worst)
  claim is_between(flock.died.males[age], flock.opening.males[age], losses.dzud_fed, worst)

  spec fed = own_feed(farm.stocks.at(species), year.fed)
  prove promises.dies_at_the_entered_rate(flock.opening, flock.died, losses, :dzud, fed)
  prove losses.dzud_fed * 100 <= loss_rate(losses, :dzud, fed, age) <= worst * 100
}

// To within one animal.
spec fn is_between(died: Int, among: Int, least_percent: Int, most_percent: Int) -> Bool {
  among * least_percent - 100 < died * 100 < among * most_percent + 100
}

// The same herd, in the same kind of winter, is never likelier to die for having more hay.
pub proof fn more_hay_never_does_harm(less: Year, more: Year, farm: Farm, one: Plan, other: Plan) {
  require are_kept(less, farm, one) and are_kept(more, farm, other)
  require less.winter == more.winter and less.hay.stored <= more.hay.stored
  require every species: Species {
    less.flocks.at(species).opening == more.flocks.at(species).opening
  }

  claim less.fed <= more.fed
  claim every species: Species {
    stock = farm.stocks.at(species)
    every age in 0..age_count {
      loss_rate(stock.losses, more.winter, own_feed(stock, more.fed), age)
        <= loss_rate(stock.losses, less.winter, own_feed(stock, less.fed), age)
    }
  }

  prove percent_met(less.hay.stored, less.hay.needed)
    <= percent_met(more.hay.stored, more.hay.needed)
}

// Whatever is in the stack, a species that's given no hay dies as it would if there were none.
pub proof fn hay_saves_none_that_get_none(year: Year, farm: Farm, plan: Plan, species: Species) {
  require are_kept(year, farm, plan) and farm.stocks.at(species).feeding.hay_kilograms == 0

  spec flock = year.flocks.at(species)
  spec losses = farm.stocks.at(species).losses
  claim promises.dies_at_the_entered_rate(flock.opening, flock.died, losses, year.winter, 0)
}

// No cost is ever a source of income, and no more hay is paid for than the plan asked for.
pub proof fn costs_are_never_earnings(year: Year, farm: Farm, plan: Plan) {
  require are_kept(year, farm, plan) and money_promises.are_kept(year, farm)

  spec cash = year.cash
  claim cash.upkeep >= 0 and cash.meat >= 0 and cash.interest >= 0
  claim 0 <= cash.hay <= plan.hay_bought * farm.land.hay_price

  prove every species: Species {
    money_promises.meat(year.flocks.at(species), farm.stocks.at(species)) >= 0
  }
}
