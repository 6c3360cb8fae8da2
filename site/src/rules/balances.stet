// The family's one balance, which is savings above zero and debt below it.
import ./animals { BySpecies }
import ./farms { Farm }
import ./money { Cash }
import ./seasons { FlockYear }

// A year's balance, in tögrög. `gone_without` is what the family needed and had no way to raise.
pub data Balance { opening: Int, gone_without: Int, closing: Int }

// Adds the year's cash, and pays the living costs. If that would leave too much debt, it sells
// animals by force, and enters those sales in `flocks` and `cash`.
pub fn settle(
  edit flocks: BySpecies<FlockYear>,
  edit cash: Cash,
  opening: Int,
  farm: Farm,
) -> Balance {
  finances = farm.finances

  // A debt that's already past the limit isn't called in, but it can't grow.
  lowest = min(opening, -finances.most_owed)
  var balance = opening + cash.net() - farm.living_costs
  for species in finances.sale_order {
    if balance >= lowest { break }
    stock = farm.stocks.at(species)
    fetched = flocks.at(species).sell_by_force(lowest - balance, finances.forced_price, stock)
    cash.earnings.at(species).forced_sales = fetched
    balance += fetched
  }

  gone_without = max(0, lowest - balance)
  Balance { opening, gone_without, closing: balance + gone_without }
}
