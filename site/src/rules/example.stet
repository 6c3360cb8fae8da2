// A made-up family for the first visit. Its figures are plausible, but they aren't from a survey.
import ./animals { BySpecies }
import ./births { Breeding }
import ./farms { Census, Farm, Feeding, Land, Stock, Trade }
import ./finances { Finances }
import ./offtake { Protected }
import ./winters { Losses }

const goats = Stock {
  census: Census { females: [72, 62, 56, 48, 38, 24], males: [70, 18, 8, 4, 0, 0] },
  feeding: Feeding { grazing_grown: 0.9, grazing_young: 0.5, hay_kilograms: 14 },
  breeding: Breeding { age: 1, rate: 65, rate_after_dzud: 25, borrows_sire: false },
  losses: Losses {
    ordinary_fed: 4,
    ordinary_unfed: 12,
    dzud_fed: 16,
    dzud_unfed: 75,
    first_winter: 10,
  },
  protected: Protected { females: 80, males: 8 },
  household_use: 10,
  trade: Trade {
    fiber_grams: 420,
    fiber_price: 190_000,
    milk_liters: 0,
    milk_price: 2000,
    grown_price: 70_000,
    young_price: 35_000,
    upkeep: 9000,
  },
}

const sheep = Stock {
  census: Census { females: [32, 26, 22, 18, 14, 8], males: [30, 6, 3, 1, 0, 0] },
  feeding: Feeding { grazing_grown: 1.0, grazing_young: 0.5, hay_kilograms: 10 },
  breeding: Breeding { age: 1, rate: 75, rate_after_dzud: 45, borrows_sire: false },
  losses: Losses {
    ordinary_fed: 3,
    ordinary_unfed: 8,
    dzud_fed: 8,
    dzud_unfed: 35,
    first_winter: 8,
  },
  protected: Protected { females: 50, males: 4 },
  household_use: 14,
  trade: Trade {
    fiber_grams: 1300,
    fiber_price: 2500,
    milk_liters: 0,
    milk_price: 2500,
    grown_price: 180_000,
    young_price: 90_000,
    upkeep: 8000,
  },
}

const cattle = Stock {
  census: Census { females: [3, 2, 2, 3, 2, 3], males: [3, 2, 1, 0, 1, 0] },
  feeding: Feeding { grazing_grown: 6.0, grazing_young: 3.0, hay_kilograms: 220 },
  breeding: Breeding { age: 2, rate: 60, rate_after_dzud: 30, borrows_sire: true },
  losses: Losses {
    ordinary_fed: 2,
    ordinary_unfed: 12,
    dzud_fed: 12,
    dzud_unfed: 60,
    first_winter: 6,
  },
  protected: Protected { females: 6, males: 1 },
  household_use: 1,
  trade: Trade {
    fiber_grams: 0,
    fiber_price: 0,
    milk_liters: 250,
    milk_price: 1500,
    grown_price: 1_200_000,
    young_price: 550_000,
    upkeep: 40_000,
  },
}

const horses = Stock {
  census: Census { females: [2, 2, 1, 2, 2, 4], males: [2, 2, 1, 1, 1, 2] },
  feeding: Feeding { grazing_grown: 7.0, grazing_young: 4.0, hay_kilograms: 30 },
  breeding: Breeding { age: 3, rate: 55, rate_after_dzud: 35, borrows_sire: false },
  losses: Losses {
    ordinary_fed: 2,
    ordinary_unfed: 4,
    dzud_fed: 6,
    dzud_unfed: 20,
    first_winter: 6,
  },
  protected: Protected { females: 5, males: 3 },
  household_use: 1,
  trade: Trade {
    fiber_grams: 400,
    fiber_price: 10_000,
    milk_liters: 60,
    milk_price: 3500,
    grown_price: 1_200_000,
    young_price: 500_000,
    upkeep: 25_000,
  },
}

pub const example_farm = Farm {
  stocks: BySpecies { goats, sheep, cattle, horses },
  land: Land {
    pasture: 660,
    hay_cut: 14,
    hay_for_sale: 20,
    hay_price: 380_000,
    hay_that_keeps: 60,
    dzud_hay_multiple: 4.0,
  },
  living_costs: 28_000_000,
  finances: Finances { savings: 10_000_000, most_owed: 20_000_000, interest: 24, forced_price: 70 },
}

// An example that was saved before the page had savings and debt is still made up.
pub fn is_example(farm: Farm) -> Bool {
  farm == example_farm or farm == Farm { ..example_farm, finances: Finances {} }
}
