// The family's one balance, which is savings above zero and debt below it.
import ./animals { BySpecies, Species }
import ./balance_promises
import ./farms { Farm }
import ./money { Cash, Earnings }
import ./money_promises
import ./promises
import ./seasons { FlockYear }

// A year's balance, in tögrög. `gone_without` is what the family needed and had no way to raise.
pub data Balance { opening: Int, gone_without: Int, closing: Int }

// Adds the year's cash, and pays the living costs. If that would leave too much debt, it sells
// animals by force, and enters those sales in `flocks` and `cash`.
pub fn settle(
  edit flocks: BySpecies<FlockYear>,
  edit cash: Cash,
  opening_balance: Int,
  farm: Farm,
) -> Balance {
  proved require every species: Species { is_unforced(flocks, cash, farm, species) }
  claim result.opening == opening_balance and balance_promises.are_kept(result, cash, flocks, farm)
  claim cash == Cash { ..old cash, earnings: cash.earnings }
  claim every species: Species {
    is_settled(flocks, cash, old flocks, old cash, farm, species)
  }

  finances = farm.finances

  // A debt that's already past the limit isn't called in, but it can't grow.
  lowest = min(opening_balance, -finances.most_owed)
  var balance = opening_balance + cash.net() - farm.living_costs
  for place, species in finances.sale_order {
    invariant balance == opening_balance + money_promises.net(cash) - farm.living_costs
    invariant cash == Cash { ..old cash, earnings: cash.earnings }
    invariant every one: Species { is_settled(flocks, cash, old flocks, old cash, farm, one) }
    invariant has_got_to(place, balance >= lowest, flocks, cash, farm)
    invariant balance_promises.stop_at_enough(flocks, balance - lowest, farm)

    if balance >= lowest { break }
    stock = farm.stocks.at(species)
    fetched = flocks.at(species).sell_by_force(lowest - balance, finances.forced_price, stock)
    cash.earnings.at(species).forced_sales = fetched
    balance += fetched
  }

  gone_without = max(0, lowest - balance)
  Balance { opening: opening_balance, gone_without, closing: balance + gone_without }
}

spec fn is_unforced(
  flocks: BySpecies<FlockYear>,
  cash: Cash,
  farm: Farm,
  species: Species,
) -> Bool {
  promises.closes_the_year(flocks.at(species), farm.stocks.at(species))
    and promises.heads(flocks.at(species).forced) == 0
    and cash.earnings.at(species).forced_sales == 0
}

// Nothing about a species has changed but its forced sales, what they fetch and what they leave.
spec fn is_settled(
  flocks: BySpecies<FlockYear>,
  cash: Cash,
  flocks_before: BySpecies<FlockYear>,
  cash_before: Cash,
  farm: Farm,
  species: Species,
) -> Bool {
  (flock, earned, stock) = (flocks.at(species), cash.earnings.at(species), farm.stocks.at(species))
  flock == FlockYear { ..flocks_before.at(species), forced: flock.forced, closing: flock.closing }
    and earned == Earnings { ..cash_before.earnings.at(species), forced_sales: earned.forced_sales }
    and earned.forced_sales
      == money_promises.forced_worth(flock.forced, stock, farm.finances.forced_price)
    and promises.closes_the_year(flock, stock)
}

// Each species before this place in the order has given all it can, unless there's now enough, and
// the others haven't begun.
spec fn has_got_to(
  place: Size,
  is_enough: Bool,
  flocks: BySpecies<FlockYear>,
  cash: Cash,
  farm: Farm,
) -> Bool {
  balance_promises.sell_in_turn(flocks, farm) and every at, species in farm.finances.sale_order {
    (flock, stock, percent) =
      (flocks.at(species), farm.stocks.at(species), farm.finances.forced_price)
    balance_promises.each_fetches_something(flock, stock, percent)
      and if at < place {
        is_enough or balance_promises.has_given_all(flock, stock, percent)
      } else {
        is_unforced(flocks, cash, farm, species)
      }
  }
}
