// What a year earns and costs, in whole tögrög.
import ./animals { BySpecies, Species, by_species }
import ./farms { Farm, Stock }
import ./flocks { Flock }
import ./forecasts { Herd }
import ./money_promises
import ./plans { Tonnes }
import ./seasons { FlockYear }

// `sales` are the plan's own. Forced ones are added once it's known how much the year lacks.
pub data Earnings { fiber: Int, milk: Int, sales: Int, forced_sales: Int = 0 }

pub fn Earnings.total(self) -> Int { @fiber + @milk + @sales + @forced_sales }

// `meat` is the price of the animals that the household needed and couldn't take from the herd.
// Without it, a plan that left the family hungry would look cheaper than one that fed it.
pub data Cash { earnings: BySpecies<Earnings>, upkeep: Int, hay: Int, meat: Int, interest: Int }

pub fn Cash.earned(self) -> Int { @earnings.sum(earnings => earnings.total()) }
pub fn Cash.spent(self) -> Int { @upkeep + @hay + @meat + @interest }

pub fn Cash.net(self) -> Int {
  claim result == money_promises.net(self)

  @earned() - @spent()
}

// What the year brings if nothing is sold by force, which is what shows how lean it is.
pub fn Cash.unforced(self) -> Int {
  claim result == money_promises.unforced(self)

  @net() - @earnings.sum(earnings => earnings.forced_sales)
}

// The year's cash before any forced sales.
pub fn cash_for(
  flocks: BySpecies<FlockYear>,
  hay_bought: Tonnes,
  opening_balance: Int,
  farm: Farm,
) -> Cash {
  claim money_promises.is_priced(result, flocks, hay_bought, opening_balance, farm)
  claim every species: Species { result.earnings.at(species).forced_sales == 0 }

  Cash {
    earnings: by_species(species => earnings(flocks.at(species), farm.stocks.at(species))),
    upkeep: Species.all.sum(species => upkeep(flocks.at(species), farm.stocks.at(species))),
    hay: hay_bought * farm.land.hay_price,
    meat: Species.all.sum(species => meat(flocks.at(species), farm.stocks.at(species))),
    interest: max(0, -opening_balance) * farm.finances.interest / 100,
  }
}

// Combing and shearing are in spring, so every animal that lived through the winter gives fiber.
// Only a mother that has given birth gives milk.
fn earnings(year: FlockYear, stock: Stock) -> Earnings {
  claim money_promises.earns(result, year, stock) and result.forced_sales == 0

  trade = stock.trade
  survivors = year.opening.heads() - year.died.heads()
  Earnings {
    fiber: survivors * (trade.fiber_grams * trade.fiber_price / 1000),
    milk: min(year.mothers, year.born) * trade.milk_liters * trade.milk_price,
    sales: worth(year.planned(), stock),
  }
}

fn upkeep(year: FlockYear, stock: Stock) -> Int { year.opening.heads() * stock.trade.upkeep }

fn meat(year: FlockYear, stock: Stock) -> Int {
  (stock.household_use - year.eaten.heads()) * stock.trade.grown_price
}

pub fn worth(flock: Flock, stock: Stock) -> Int {
  claim result == money_promises.worth(flock, stock)

  age = stock.breeding.age
  flock.grown(age) * stock.trade.grown_price + flock.young(age) * stock.trade.young_price
}

pub fn herd_worth(herd: Herd, farm: Farm) -> Int {
  Species.all.sum(species => worth(herd.at(species), farm.stocks.at(species)))
}
