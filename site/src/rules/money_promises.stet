// What each sum of money is made of. Like the other promises, these call none of the code that they
// judge.
import ./animals { BySpecies, Species }
import ./farms { Farm, Stock }
import ./flocks { Flock }
import ./forecasts { Year }
import ./money { Cash, Earnings }
import ./promises { heads }
import ./seasons { FlockYear }

pub spec fn are_kept(year: Year, farm: Farm) -> Bool {
  is_priced(year.cash, year.flocks, year.hay_bought, year.balance.opening, farm)
    and every species: Species {
      year.cash.earnings.at(species).forced_sales == forced_worth(
        year.flocks.at(species).forced,
        farm.stocks.at(species),
        farm.finances.forced_price,
      )
    }
}

pub spec fn is_priced(
  cash: Cash,
  flocks: BySpecies<FlockYear>,
  hay_bought: Int,
  opening_balance: Int,
  farm: Farm,
) -> Bool {
  stocks = farm.stocks
  cash.hay == hay_bought * farm.land.hay_price
    and is_interest_on(cash.interest, opening_balance, farm.finances.interest)
    and cash.upkeep
      == upkeep(flocks.goats, stocks.goats)
        + upkeep(flocks.sheep, stocks.sheep)
        + upkeep(flocks.cattle, stocks.cattle)
        + upkeep(flocks.horses, stocks.horses)
    and cash.meat
      == meat(flocks.goats, stocks.goats)
        + meat(flocks.sheep, stocks.sheep)
        + meat(flocks.cattle, stocks.cattle)
        + meat(flocks.horses, stocks.horses)
    and every species: Species {
      earns(cash.earnings.at(species), flocks.at(species), stocks.at(species))
    }
}

// It's charged on the debt that the year opens with, rounded down. Savings earn nothing.
spec fn is_interest_on(interest: Int, opening_balance: Int, percent: Int) -> Bool {
  if opening_balance >= 0 {
    interest == 0
  } else {
    0 <= -opening_balance * percent - interest * 100 < 100
  }
}

// Each survivor gives fiber, each mother with young gives milk, and each planned sale fetches its
// price.
pub spec fn earns(earnings: Earnings, year: FlockYear, stock: Stock) -> Bool {
  trade = stock.trade
  earnings.fiber
      == (heads(year.opening) - heads(year.died)) * (trade.fiber_grams * trade.fiber_price / 1000)
    and earnings.milk == min(year.mothers, year.born) * trade.milk_liters * trade.milk_price
    and earnings.sales == worth(year.usual, stock) + worth(year.thinned, stock)
}

// Upkeep is paid for every animal that went into the winter.
pub spec fn upkeep(year: FlockYear, stock: Stock) -> Int {
  heads(year.opening) * stock.trade.upkeep
}

// Each animal that the household goes without is bought at a grown one's price.
pub spec fn meat(year: FlockYear, stock: Stock) -> Int {
  (stock.household_use - heads(year.eaten)) * stock.trade.grown_price
}

pub spec fn worth(flock: Flock, stock: Stock) -> Int {
  age = stock.breeding.age
  (flock.females[age..].sum() + flock.males[age..].sum()) * stock.trade.grown_price
    + (flock.females[..age].sum() + flock.males[..age].sum()) * stock.trade.young_price
}

// It's each animal's price that's rounded down, and not their total.
pub spec fn forced_price(usual: Int, percent: Int) -> Int { usual * percent / 100 }

pub spec fn forced_worth(flock: Flock, stock: Stock, percent: Int) -> Int {
  (age, trade) = (stock.breeding.age, stock.trade)
  (flock.females[age..].sum() + flock.males[age..].sum()) * forced_price(trade.grown_price, percent)
    + (flock.females[..age].sum() + flock.males[..age].sum()) * forced_price(
      trade.young_price, percent,
    )
}

pub spec fn closing_worth(year: Year, farm: Farm) -> Int {
  worth(year.flocks.goats.closing, farm.stocks.goats)
    + worth(year.flocks.sheep.closing, farm.stocks.sheep)
    + worth(year.flocks.cattle.closing, farm.stocks.cattle)
    + worth(year.flocks.horses.closing, farm.stocks.horses)
}

// Every kind of earning from every species, less every cost.
pub spec fn net(cash: Cash) -> Int {
  all = cash.earnings
  total(all.goats)
    + total(all.sheep)
    + total(all.cattle)
    + total(all.horses)
    - (cash.upkeep + cash.hay + cash.meat + cash.interest)
}

// The same, leaving out what forced sales fetch.
pub spec fn unforced(cash: Cash) -> Int {
  all = cash.earnings
  net(cash) - (
    all.goats.forced_sales + all.sheep.forced_sales + all.cattle.forced_sales
      + all.horses.forced_sales
  )
}

spec fn total(earnings: Earnings) -> Int {
  earnings.fiber + earnings.milk + earnings.sales + earnings.forced_sales
}
