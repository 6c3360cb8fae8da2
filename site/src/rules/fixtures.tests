// Round figures, with which a year can be worked out by hand.
import ./births { Breeding }
import ./farms { Census, Feeding, Stock, Trade }
import ./offtake { Protected }
import ./winters { Losses }

pub const round_stock = Stock {
  census: Census { females: [20, 20, 20, 20, 10, 10], males: [20, 10, 0, 10, 0, 0] },
  feeding: Feeding { grazing_grown: 1.0, grazing_young: 0.5, hay_kilograms: 10 },
  breeding: Breeding { age: 2, rate: 100, rate_after_dzud: 50, borrows_sire: false },
  losses: Losses {
    ordinary_fed: 10,
    ordinary_unfed: 20,
    dzud_fed: 30,
    dzud_unfed: 70,
    first_winter: 0,
  },
  protected: Protected { females: 40, males: 2 },
  household_use: 6,
  trade: Trade {
    fiber_grams: 500,
    fiber_price: 200_000,
    milk_liters: 10,
    milk_price: 2000,
    grown_price: 100_000,
    young_price: 40_000,
    upkeep: 5000,
  },
}
