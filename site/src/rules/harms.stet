// What would mislead a family that followed a plan. These are worded from its side and not from the
// rules, so they would show up a rule that's wrong, though the code keeps it. They hold of any year
// that keeps the promises, which `forecast` claims of all ten. Their lemmas are in
// harm_lemmas.stet.
import ./animals { Species }
import ./balance_promises
import ./farms { Farm, Stock }
import ./flocks { age_count }
import ./forecasts { Year, forecast }
import ./harm_lemmas { allowances_fit, fits_unless_held_over, sums_follow, the_last_is_among_them }
import ./herd_promises { are_kept, percent_met }
import ./marks { Score, is_best }
import ./money_promises
import ./offtake { keeps_stock }
import ./outlooks { Outlook }
import ./plans { Plan, YearNumber, year_count }
import ./promises { grazing, heads, is_all_protected, loss_rate, own_feed }
import ./seasons { FlockYear }

// Following the page's sales is never what overgrazes, in any year. It takes a species that's above
// its allowance, and has nothing left to sell but protected stock.
pub proof fn only_protected_stock_overgrazes(year: Year, farm: Farm, plan: Plan) {
  require are_kept(year, farm, plan) and herd_promises.overgrazes(year, farm, plan)

  claim any species: Species {
    is_held_over(year.flocks.at(species), farm.stocks.at(species))
  }

  allowances_fit(year, farm, plan)
  fits_unless_held_over(year.flocks.goats, farm.stocks.goats)
  fits_unless_held_over(year.flocks.sheep, farm.stocks.sheep)
  fits_unless_held_over(year.flocks.cattle, farm.stocks.cattle)
  fits_unless_held_over(year.flocks.horses, farm.stocks.horses)
}

pub spec fn is_held_over(year: FlockYear, stock: Stock) -> Bool {
  grazing(year.closing, stock) > year.allowance and is_all_protected(year.closing, stock)
}

// However little hay or grass there is, a dzud takes no more of the animals that have seen a winter
// than the family's worst figure. However much there is, it takes no fewer than its best.
pub proof fn a_dzud_stays_within_the_figures(
  year: Year,
  farm: Farm,
  plan: Plan,
  species: Species,
  age: Int,
) {
  require are_kept(year, farm, plan) and year.winter == :dzud and 1 <= age < age_count

  spec flock = year.flocks.at(species)
  spec losses = farm.stocks.at(species).losses
  spec worst = max(losses.dzud_fed, losses.dzud_unfed)
  claim is_between(flock.died.females[age], flock.opening.females[age], losses.dzud_fed, worst)
  claim is_between(flock.died.males[age], flock.opening.males[age], losses.dzud_fed, worst)

  spec fed = own_feed(farm.stocks.at(species), year.fed)
  prove promises.dies_at_the_entered_rate(flock.opening, flock.died, losses, :dzud, fed)
  prove losses.dzud_fed * 100 <= loss_rate(losses, :dzud, fed, age) <= worst * 100
}

// To within one animal.
spec fn is_between(died: Int, among: Int, least_percent: Int, most_percent: Int) -> Bool {
  among * least_percent - 100 < died * 100 < among * most_percent + 100
}

// The same herd, in the same kind of winter, is never likelier to die for having more hay.
pub proof fn more_hay_never_does_harm(less: Year, more: Year, farm: Farm, one: Plan, other: Plan) {
  require are_kept(less, farm, one) and are_kept(more, farm, other)
  require less.winter == more.winter and less.hay.stored <= more.hay.stored
  require every species: Species {
    less.flocks.at(species).opening == more.flocks.at(species).opening
  }

  claim less.fed <= more.fed
  claim every species: Species {
    stock = farm.stocks.at(species)
    every age in 0..age_count {
      loss_rate(stock.losses, more.winter, own_feed(stock, more.fed), age)
        <= loss_rate(stock.losses, less.winter, own_feed(stock, less.fed), age)
    }
  }

  prove percent_met(less.hay.stored, less.hay.needed)
    <= percent_met(more.hay.stored, more.hay.needed)
}

// Whatever is in the stack, a species that's given no hay dies as it would if there were none.
pub proof fn hay_saves_none_that_get_none(year: Year, farm: Farm, plan: Plan, species: Species) {
  require are_kept(year, farm, plan) and farm.stocks.at(species).feeding.hay_kilograms == 0

  spec flock = year.flocks.at(species)
  spec losses = farm.stocks.at(species).losses
  claim promises.dies_at_the_entered_rate(flock.opening, flock.died, losses, year.winter, 0)
}

// No animal is sold early unless the very next winter is severe, and never more of a species than
// the family chose.
pub proof fn thinning_sells_no_more_than_was_chosen(
  farm: Farm,
  plan: Plan,
  dzud_year: YearNumber?,
  at: Int,
  species: Species,
) {
  require 0 <= at < year_count

  spec years = forecast(farm, plan, dzud_year)
  spec flock = years[at].flocks.at(species)
  claim heads(flock.thinned) == 0 or (at + 1 < year_count and years[at + 1].winter == :dzud)
  claim heads(flock.thinned) * 100
    <= (heads(flock.thinned) + heads(flock.after_thinning)) * plan.thinning

  spec stock = farm.stocks.at(species)
  prove promises.closes_the_year(flock, stock)
  prove heads(flock.after_usual) == heads(flock.thinned) + heads(flock.after_thinning)
  prove promises.is_thinned_by(flock, stock, if dzud_year == at + 2 { plan.thinning } else { 0 })
}

// Even at 100%, the family goes into the dzud with the breeding stock that it protected, or with
// all that it had of it.
pub proof fn thinning_leaves_a_herd_to_breed_from(
  year: Year,
  farm: Farm,
  plan: Plan,
  species: Species,
) {
  require are_kept(year, farm, plan)

  spec flock = year.flocks.at(species)
  spec stock = farm.stocks.at(species)
  claim keeps_stock(flock.after_usual, flock.closing, stock.protected, stock.breeding.age)

  spec age = stock.breeding.age
  prove promises.closes_the_year(flock, stock)
  proof sums_follow(flock.after_usual, flock.thinned, flock.after_thinning, age)
  proof sums_follow(flock.after_thinning, flock.forced, flock.closing, age)
}

// No cost is ever a source of income, and no more hay is paid for than the plan asked for.
pub proof fn costs_are_never_earnings(year: Year, farm: Farm, plan: Plan) {
  require are_kept(year, farm, plan) and money_promises.are_kept(year, farm)

  spec cash = year.cash
  claim cash.upkeep >= 0 and cash.meat >= 0 and cash.interest >= 0
  claim 0 <= cash.hay <= plan.hay_bought * farm.land.hay_price

  prove every species: Species {
    money_promises.meat(year.flocks.at(species), farm.stocks.at(species)) >= 0
  }

  prove every species: Species {
    money_promises.upkeep(year.flocks.at(species), farm.stocks.at(species)) >= 0
  }
}

// No animal is sold by force in a year that the family could have got through by borrowing.
pub proof fn borrowing_comes_before_selling(year: Year, farm: Farm, species: Species) {
  require money_promises.are_kept(year, farm)
  require balance_promises.are_kept(year.balance, year.cash, year.flocks, farm)

  spec debt_if_none_sold =
    farm.living_costs - money_promises.unforced(year.cash) - year.balance.opening
  claim if heads(year.flocks.at(species).forced) > 0 {
    debt_if_none_sold > farm.finances.most_owed and debt_if_none_sold > -year.balance.opening
  }

  proof the_last_is_among_them(year.flocks.goats, farm.stocks.goats, farm.finances.forced_price)
  proof the_last_is_among_them(year.flocks.sheep, farm.stocks.sheep, farm.finances.forced_price)
  proof the_last_is_among_them(year.flocks.cattle, farm.stocks.cattle, farm.finances.forced_price)
  proof the_last_is_among_them(year.flocks.horses, farm.stocks.horses, farm.finances.forced_price)
}

// The family never goes without while it has savings or credit, or an unprotected animal of a
// species that fetches something at any age.
pub proof fn going_without_comes_last(year: Year, farm: Farm, species: Species) {
  require balance_promises.are_kept(year.balance, year.cash, year.flocks, farm)
  require year.balance.gone_without != 0

  spec stock = farm.stocks.at(species)
  spec left = year.flocks.at(species).closing
  claim -year.balance.closing >= farm.finances.most_owed
  claim if min(stock.trade.grown_price, stock.trade.young_price) * farm.finances.forced_price
      >= 100 {
    left.females.sum() <= stock.protected.females and left.males.sum() <= stock.protected.males
  }
}

// Interest never makes a debt run away. No year ends owing more than the most that the family can
// owe, or than it owes today.
pub proof fn debt_never_runs_away(farm: Farm, plan: Plan, dzud_year: YearNumber?, at: Int) {
  require 0 <= at < year_count

  spec figures = farm.finances
  claim -forecast(farm, plan, dzud_year)[at].balance.closing
    <= max(figures.most_owed, figures.debt - figures.savings)

  if at > 0 { debt_never_runs_away(farm, plan, dzud_year, at - 1) }
}

// Whatever the figure and the other plans, ten years that are marked best are never gone without
// in.
pub proof fn the_best_can_be_lived_through(outlook: Outlook, value: Int, all: [Score]) {
  require is_best(Score { value, faults: outlook.faults() }, all)

  claim every year in outlook.years { year.balance.gone_without <= 0 }
}
