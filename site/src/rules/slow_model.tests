// Checks thinning, the balance and forced sales against a slow model, which is written from the
// rules in README.md and sells one animal at a time. It must share no code with what it checks.
import ./animals { BySpecies, Species, by_species }
import ./balances { Balance }
import ./example { example_farm }
import ./farms { Farm, Stock }
import ./finances { Finances, InterestRate, SaleOrder }
import ./flocks { Flock }
import ./forecasts { forecast }
import ./plans { Plan, YearNumber }
import ./rates { Percent }

// Whether the next animal to go is male, and its age.
fn next_to_go(flock: Flock, stock: Stock) -> (Bool, Int)? {
  grown_from = stock.breeding.age
  sexes = [
    (true, flock.males, stock.protected.males),
    (false, flock.females, stock.protected.females),
  ]
  for (is_male, cohorts, protected) in sexes {
    for age in reverse grown_from..6 {
      if cohorts[age] > 0 and cohorts[grown_from..].sum() > protected { return (is_male, age) }
    }
  }

  for (is_male, cohorts, protected) in sexes {
    for age in 0..grown_from {
      if cohorts[age] > 0 and cohorts.sum() > protected { return (is_male, age) }
    }
  }

  none
}

fn usual_price(age: Int, stock: Stock) -> Int {
  if age < stock.breeding.age { stock.trade.young_price } else { stock.trade.grown_price }
}

// Sells animals for as long as one more wouldn't pass the percentage. Returns what they fetch.
fn sell_early(edit flock: Flock, stock: Stock, percent: Int) -> Int {
  remaining = flock.females.sum() + flock.males.sum()
  var sold = 0, fetched = 0
  while (sold + 1) * 100 <= remaining * percent
      and next_to_go(flock, stock) is some((is_male, age)) {
    if is_male { flock.males[age] -= 1 } else { flock.females[age] -= 1 }
    sold += 1
    fetched += usual_price(age, stock)
  }

  fetched
}

fn check_against_the_model(farm: Farm, plan: Plan, dzud_year: YearNumber?) {
  figures = farm.finances
  var balance = figures.savings - figures.debt
  for year in forecast(farm, plan, dzud_year) {
    (opening, cash) = (balance, year.cash)
    debt = if opening < 0 { -opening } else { 0 }
    interest = debt * figures.interest / 100
    limit = if debt > figures.most_owed { debt } else { figures.most_owed }
    balance += cash.earnings.sum(earned => earned.fiber + earned.milk)
    balance -= cash.upkeep + cash.hay + cash.meat + interest + farm.living_costs

    var herd = by_species(species => year.flocks.at(species).after_usual)
    for species in Species.all {
      (stock, usual) = (farm.stocks.at(species), year.flocks.at(species).usual)
      var sales = 0
      for age in 0..6 {
        sales += (usual.females[age] + usual.males[age]) * usual_price(age, stock)
      }

      if dzud_year is some(number) and year.number == number - 1 {
        sales += sell_early(edit herd.at(species), stock, plan.thinning)
      }

      expect year.flocks.at(species).after_thinning == herd.at(species)
      expect cash.earnings.at(species).sales == sales
      balance += sales
    }

    for species in figures.sale_order {
      stock = farm.stocks.at(species)
      var flock = copy herd.at(species), fetched = 0
      while -balance > limit and next_to_go(flock, stock) is some((is_male, age)) {
        price = usual_price(age, stock) * figures.forced_price / 100
        if price == 0 { break }
        if is_male { flock.males[age] -= 1 } else { flock.females[age] -= 1 }
        fetched += price
        balance += price
      }

      expect year.flocks.at(species).closing == flock
      expect cash.earnings.at(species).forced_sales == fetched
    }

    gone_without = if -balance > limit { -balance - limit } else { 0 }
    balance += gone_without
    expect cash.interest == interest
    expect year.balance == Balance { opening, gone_without, closing: balance }
  }
}

test "any farm's thinning, balance and forced sales are the model's" (
  farm: Farm,
  plan: Plan,
  dzud_year: YearNumber?,
) {
  set_time_limit(120s)
  check_against_the_model(farm, plan, dzud_year)
}

// Drawn farms are seldom near their limit, so these are sums that put the example family there.
type Millions = Int where 0 <= it <= 50

// A forced sale rounds the first two down to nothing, and takes a part of a tögrög off the third.
table Pricing | price: Int {
  free        | 0
  trifling    | 1
  odd         | 33_333
  dear        | 1_200_000
}

data Troubles {
  savings: Millions,
  debt: Millions,
  most_owed: Millions,
  more_to_live_on: Millions,
  interest: InterestRate,
  discount: Percent,
  sale_order: SaleOrder,
  prices: BySpecies<(Pricing, Pricing)?>,
}

test "in any trouble, the example family's thinning, balance and forced sales are the model's" (
  drawn: Troubles,
  plan: Plan,
  dzud_year: YearNumber?,
) {
  var farm = example_farm
  farm.living_costs += drawn.more_to_live_on * 1_000_000
  farm.finances = Finances {
    savings: drawn.savings * 1_000_000,
    debt: drawn.debt * 1_000_000,
    most_owed: drawn.most_owed * 1_000_000,
    interest: drawn.interest,
    forced_price: 100 - drawn.discount,
    sale_order: drawn.sale_order,
  }

  for species in Species.all {
    (grown, young) = drawn.prices.at(species) else continue
    edit trade = farm.stocks.at(species).trade
    (trade.grown_price, trade.young_price) = (grown.price, young.price)
  }

  check_against_the_model(farm, plan, dzud_year)
}
