// What the family has put by, what it can borrow, and how it sells when it has to.
import json { Json }
import ./animals { Species }
import ./farms { Budget }
import ./rates { Percent }

pub type InterestRate = Int where 0 <= it <= 60, "Enter a whole number from 0 to 60."

// With four places, each species is there just once.
pub type SaleOrder = [Species; 4]
  where it.has(:goats) and it.has(:sheep) and it.has(:cattle) and it.has(:horses)

// `forced_price` is the part of its usual price that an animal fetches in a forced sale. The
// defaults are for work that was saved before the page had these figures.
pub data Finances is Json {
  savings: Budget = 0,
  debt: Budget = 0,
  most_owed: Budget = 0,
  interest: InterestRate = 0,
  forced_price: Percent = 100,
  sale_order: SaleOrder = [:horses, :cattle, :sheep, :goats],
}

pub fn Finances.balance_today(self) -> Int { @savings - @debt }
