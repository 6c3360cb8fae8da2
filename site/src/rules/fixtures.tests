// What the rules' tests share. Most are round figures, with which a year can be worked out by hand.
import ./animals { BySpecies, Species, by_species }
import ./births { Breeding }
import ./example { example_farm }
import ./farms { Budget, Census, Farm, Feeding, Land, SheepUnits, Stock, Trade }
import ./finances { Finances }
import ./flocks { BreedingAge }
import ./forecasts { Year, forecast }
import ./notebooks { example_notebook }
import ./offtake { Protected }
import ./plans { Plan, Shares, YearNumber }
import ./rates { Percent }
import ./winters { Losses }

pub const round_stock = Stock {
  census: Census { females: [20, 20, 20, 20, 10, 10], males: [20, 10, 0, 10, 0, 0] },
  feeding: Feeding { grazing_grown: 1.0, grazing_young: 0.5, hay_kilograms: 10 },
  breeding: Breeding { age: 2, rate: 100, rate_after_dzud: 50, borrows_sire: false },
  losses: Losses {
    ordinary_fed: 10,
    ordinary_unfed: 20,
    dzud_fed: 30,
    dzud_unfed: 70,
    first_winter: 0,
  },
  protected: Protected { females: 40, males: 2 },
  household_use: 6,
  trade: Trade {
    fiber_grams: 500,
    fiber_price: 200_000,
    milk_liters: 10,
    milk_price: 2000,
    grown_price: 100_000,
    young_price: 40_000,
    upkeep: 5000,
  },
}

const no_animals = Stock {
  ..round_stock,
  census: Census { females: [0; 6], males: [0; 6] },
  household_use: 0,
}

// 140 goats and nothing else. They graze 105 sheep units, and eat 1,400 kg in an ordinary winter.
// The savings outlast any ten lean years, so nothing is borrowed or sold by force.
pub const goat_farm = Farm {
  stocks: BySpecies {
    goats: round_stock,
    sheep: no_animals,
    cattle: no_animals,
    horses: no_animals,
  },
  land: Land {
    pasture: 200,
    hay_cut: 2,
    hay_for_sale: 3,
    hay_price: 300_000,
    hay_that_keeps: 50,
    dzud_hay_multiple: 4.0,
  },
  living_costs: 12_000_000,
  finances: Finances { savings: 1_000_000_000 },
}

// The goats get 110 sheep units, from the first year.
pub const goat_plan = Plan {
  shares: Shares { goats: 55, sheep: 0, cattle: 0, horses: 0 },
  years_to_get_there: 1,
  hay_bought: 0,
}

// Nothing is born, eaten or sold, and only a dzud kills, which halves the 140 goats.
pub fn still_farm() -> Farm {
  var farm = goat_farm
  edit goats = farm.stocks.goats
  goats.breeding = Breeding { age: 1, rate: 0, rate_after_dzud: 0, borrows_sire: false }
  goats.losses = Losses {
    ordinary_fed: 0,
    ordinary_unfed: 0,
    dzud_fed: 50,
    dzud_unfed: 50,
    first_winter: 0,
  }

  goats.protected = Protected { females: 100, males: 100 }
  goats.household_use = 0
  farm
}

// 100 females aged 2, which never die. They bring 7,980,000 of cashmere and cost 900,000, and 20 of
// them aren't protected. The family owes 1,000,000 at 24%, and can owe 2,000,000.
pub fn indebted_farm(living_costs: Budget) -> Farm {
  var farm = example_farm
  farm.clear_animals()
  edit goats = farm.stocks.goats
  goats.census.females[2] = 100
  goats.losses = Losses {
    ordinary_fed: 0,
    ordinary_unfed: 0,
    dzud_fed: 0,
    dzud_unfed: 0,
    first_winter: 0,
  }

  (farm.finances.debt, farm.finances.most_owed) = (1_000_000, 2_000_000)
  Farm { ..farm, living_costs }
}

// 199 such females, with no debt and no credit. They bring 14,089,200, and it takes 15,200,000 to
// live.
pub fn pinched_farm() -> Farm {
  var farm = indebted_farm(15_200_000)
  farm.stocks.goats.census.females[2] = 199
  (farm.finances.debt, farm.finances.most_owed) = (0, 0)
  farm
}

// As many animals, births and earnings as can be entered.
pub fn largest_farm(breeding_age: BreedingAge, grazing_young: SheepUnits) -> Farm {
  top = 100_000_000
  stock = Stock {
    census: Census { females: [9999; 6], males: [9999; 6] },
    feeding: Feeding { grazing_grown: 0.1, grazing_young, hay_kilograms: 10_000 },
    breeding: Breeding { age: breeding_age, rate: 200, rate_after_dzud: 200, borrows_sire: true },
    losses: Losses {
      ordinary_fed: 0,
      ordinary_unfed: 0,
      dzud_fed: 0,
      dzud_unfed: 0,
      first_winter: 0,
    },
    protected: Protected { females: 9999, males: 9999 },
    household_use: 0,
    trade: Trade {
      fiber_grams: 10_000,
      fiber_price: top,
      milk_liters: 10_000,
      milk_price: 100_000,
      grown_price: top,
      young_price: top,
      upkeep: 0,
    },
  }

  land = Land { ..goat_farm.land, pasture: 100_000, dzud_hay_multiple: 20.0 }
  Farm {
    stocks: by_species(_ => stock),
    land,
    living_costs: 0,
    finances: Finances { savings: 1_000_000_000 },
  }
}

// The same animals with the largest costs and debt, and no earnings but a tögrög for each.
pub fn ruined_farm(breeding_age: BreedingAge, grazing_young: SheepUnits) -> Farm {
  var farm = largest_farm(breeding_age, grazing_young)
  for species in Species.all {
    edit trade = farm.stocks.at(species).trade
    (trade.fiber_price, trade.milk_price, trade.upkeep) = (0, 0, 100_000_000)
    (trade.grown_price, trade.young_price) = (1, 1)
  }

  most = 1_000_000_000
  Farm {
    ..farm,
    living_costs: most,
    finances: Finances { debt: most, most_owed: most, interest: 60 },
  }
}

// The example family's ten years under "Sheep and hay".
pub fn example_years(
  dzud_year: YearNumber?,
  thinning: Percent = 0,
  finances: Finances = example_farm.finances,
) -> List<Year> {
  plan = Plan { ..example_notebook().draft, thinning }
  forecast(Farm { ..example_farm, finances }, plan, dzud_year)
}
