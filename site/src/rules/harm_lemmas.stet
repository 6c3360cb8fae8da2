// Steps that the prover needs on its way to the claims in harms.stet. None is a promise of its own.
import ./animals { Species }
import ./balance_promises
import ./farms { Farm, Stock }
import ./flocks { BreedingAge, Flock }
import ./forecasts { Year }
import ./harms { is_held_over }
import ./herd_promises
import ./money_promises
import ./plans { Plan }
import ./promises { grazing, heads }
import ./rates { Percent }
import ./seasons { FlockYear }

// Together the allowances fit the pasture, or on the way there they're no more than today's herd.
pub proof fn allowances_fit(year: Year, farm: Farm, plan: Plan) {
  require every species: Species {
    herd_promises.moves_in_even_steps(
      year.flocks.at(species).allowance,
      farm,
      plan,
      species,
      year.number,
    )
  }

  spec total = year.flocks.goats.allowance
    + year.flocks.sheep.allowance
    + year.flocks.cattle.allowance
    + year.flocks.horses.allowance
  claim total <= farm.land.pasture * 10
    or (year.number < plan.years_to_get_there and total <= herd_promises.grass_today(farm))

  spec (steps, pasture, today) =
    (plan.years_to_get_there, farm.land.pasture * 10, herd_promises.grass_today(farm))
  spec shared = pasture * plan.shares.goats / 100
    + pasture * plan.shares.sheep / 100
    + pasture * plan.shares.cattle / 100
    + pasture * plan.shares.horses / 100
  prove shared <= pasture
  if year.number < steps {
    prove total * steps <= today * (steps - year.number) + shared * year.number
  }
}

// Thinning and forced sales only make a flock smaller.
pub proof fn fits_unless_held_over(year: FlockYear, stock: Stock) {
  require promises.closes_the_year(year, stock)
  require promises.sells_what_it_takes(year.usual, year.after_usual, year.allowance, stock)

  claim grazing(year.closing, stock) <= year.allowance or is_held_over(year, stock)

  spec age = stock.breeding.age
  sums_follow(year.after_usual, year.thinned, year.after_thinning, age)
  sums_follow(year.after_thinning, year.forced, year.closing, age)
  prove year.closing.females[age..].sum() + year.closing.males[age..].sum()
    <= year.after_usual.females[age..].sum() + year.after_usual.males[age..].sum()
  prove year.closing.females[..age].sum() + year.closing.males[..age].sum()
    <= year.after_usual.females[..age].sum() + year.after_usual.males[..age].sum()
  prove grazing(year.closing, stock) <= grazing(year.after_usual, stock)
}

// What holds at each age holds of the grown animals, and of them all.
pub proof fn sums_follow(before: Flock, gone: Flock, left: Flock, age: BreedingAge) {
  require promises.leaves(before, gone, left)

  claim left.females[age..].sum() == before.females[age..].sum() - gone.females[age..].sum()
  claim left.males[age..].sum() == before.males[age..].sum() - gone.males[age..].sum()
  claim left.females.sum() == before.females.sum() - gone.females.sum()
  claim left.males.sum() == before.males.sum() - gone.males.sum()
}

// A species' forced sales fetch at least what the last of them does.
pub proof fn the_last_is_among_them(year: FlockYear, stock: Stock, percent: Percent) {
  claim money_promises.forced_worth(year.forced, stock, percent)
    >= if heads(year.forced) == 0 { 0 } else { balance_promises.last_price(year, stock, percent) }
  claim balance_promises.last_price(year, stock, percent) >= 0
}
