// The family's one balance, which is savings above zero and debt below it.
import ./farms { Farm }
import ./money { Cash }

// A year's balance, in tögrög. `gone_without` is what the family needed and had no way to raise.
pub data Balance { opening: Int, gone_without: Int, closing: Int }

// Adds the year's cash, and pays the living costs.
pub fn settle(cash: Cash, opening: Int, farm: Farm) -> Balance {
  // A debt that's already past the limit isn't called in, but it can't grow.
  lowest = min(opening, -farm.finances.most_owed)
  balance = opening + cash.net() - farm.living_costs
  gone_without = max(0, lowest - balance)
  Balance { opening, gone_without, closing: balance + gone_without }
}
