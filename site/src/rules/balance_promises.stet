// The rules of savings, debt, forced sales and going without. Like the other promises, these call
// none of the code that they judge.
import ./animals { BySpecies, Species }
import ./balances { Balance }
import ./farms { Farm, Stock }
import ./money { Cash }
import ./money_promises { forced_price, net }
import ./promises { heads }
import ./seasons { FlockYear }

pub spec fn are_kept(
  balance: Balance,
  cash: Cash,
  flocks: BySpecies<FlockYear>,
  farm: Farm,
) -> Bool {
  adds_up(balance, cash, farm)
    and room_to_borrow(balance, farm) >= 0
    and sell_in_turn(flocks, farm)
    and stop_at_enough(flocks, room_to_borrow(balance, farm) - balance.gone_without, farm)
    and goes_without_last(balance, flocks, farm)
    and every species: Species {
      each_fetches_something(
        flocks.at(species),
        farm.stocks.at(species),
        farm.finances.forced_price,
      )
    }
}

// The balance is the last one plus the year's cash, less living costs, plus what was gone without.
spec fn adds_up(balance: Balance, cash: Cash, farm: Farm) -> Bool {
  balance.closing == balance.opening + net(cash) - farm.living_costs + balance.gone_without
}

// Debt may reach the most that the family can owe, or what the year opened with if that's more.
// This is how far from that limit the year ends.
spec fn room_to_borrow(balance: Balance, farm: Farm) -> Int {
  max(farm.finances.most_owed, -balance.opening) + balance.closing
}

// None of a species is sold by force until each that's before it in the order has given all it can.
pub spec fn sell_in_turn(flocks: BySpecies<FlockYear>, farm: Farm) -> Bool {
  (order, percent) = (farm.finances.sale_order, farm.finances.forced_price)
  every later in 0..order.size {
    heads(flocks.at(order[later]).forced) == 0 or every earlier in 0..later {
      has_given_all(flocks.at(order[earlier]), farm.stocks.at(order[earlier]), percent)
    }
  }
}

// Without the last animal that was sold by force, the debt would have passed its limit. `room` is
// how far within the limit those sales bring it, and is negative if they fall short.
pub spec fn stop_at_enough(flocks: BySpecies<FlockYear>, room: Int, farm: Farm) -> Bool {
  (order, percent) = (farm.finances.sale_order, farm.finances.forced_price)
  every place, species in order {
    heads(flocks.at(species).forced) == 0
      or (any later in place + 1..order.size { heads(flocks.at(order[later]).forced) > 0 })
      or room < last_price(flocks.at(species), farm.stocks.at(species), percent)
  }
}

// The family goes without only once it can borrow no more, and every species has given all it can.
spec fn goes_without_last(balance: Balance, flocks: BySpecies<FlockYear>, farm: Farm) -> Bool {
  if balance.gone_without == 0 { return true }
  balance.gone_without > 0 and room_to_borrow(balance, farm) == 0 and every species: Species {
    has_given_all(flocks.at(species), farm.stocks.at(species), farm.finances.forced_price)
  }
}

// Only protected stock is left, or the next animal would fetch nothing.
pub spec fn has_given_all(year: FlockYear, stock: Stock, percent: Int) -> Bool {
  (grown, young) = prices(stock, percent)
  promises.has_given_all(year.closing, stock.protected, stock.breeding.age, grown, young)
}

pub spec fn each_fetches_something(year: FlockYear, stock: Stock, percent: Int) -> Bool {
  (grown, young) = prices(stock, percent)
  promises.each_counts(year.forced, stock.breeding.age, grown, young)
}

pub spec fn last_price(year: FlockYear, stock: Stock, percent: Int) -> Int {
  (grown, young) = prices(stock, percent)
  promises.last_counts_for(year.forced, stock.breeding.age, grown, young)
}

spec fn prices(stock: Stock, percent: Int) -> (Int, Int) {
  (forced_price(stock.trade.grown_price, percent), forced_price(stock.trade.young_price, percent))
}
