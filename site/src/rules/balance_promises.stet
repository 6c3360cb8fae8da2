// The rules of savings, debt and going without. Like the other promises, these call none of the
// code that they judge.
import ./farms { Farm }
import ./forecasts { Year }
import ./money_promises { net }

pub spec fn are_kept(year: Year, farm: Farm) -> Bool {
  adds_up(year, farm) and room_to_borrow(year, farm) >= 0 and goes_without_last(year, farm)
}

// The balance is the last one plus the year's cash, less living costs, plus what was gone without.
spec fn adds_up(year: Year, farm: Farm) -> Bool {
  balance = year.balance
  balance.closing == balance.opening + net(year.cash) - farm.living_costs + balance.gone_without
}

// Debt may reach the most that the family can owe, or what the year opened with if that's more.
// This is how far from that limit the year ends.
spec fn room_to_borrow(year: Year, farm: Farm) -> Int {
  max(farm.finances.most_owed, -year.balance.opening) + year.balance.closing
}

spec fn goes_without_last(year: Year, farm: Farm) -> Bool {
  year.balance.gone_without == 0
    or (year.balance.gone_without > 0 and room_to_borrow(year, farm) == 0)
}
