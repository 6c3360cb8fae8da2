// Everything that the family enters: its animals, its land, and its own figures for both.
import fields
import json { Json }
import ./animals { BySpecies, Species }
import ./births { Breeding }
import ./finances { Finances }
import ./flocks { Count, Flock, age_count }
import ./herd_promises
import ./offtake { Protected, Weights }
import ./plans { Tonnes }
import ./rates { Percent }
import ./winters { Losses }

// Grazing is measured against what one grown sheep eats. The rules count it in tenths.
pub type Tenths = Decimal(1)

pub type SheepUnits = Tenths
  where 0.1 <= it <= 20.0, "Enter a number from 0.1 to 20, with one decimal at most."

pub type Pasture = Int where 1 <= it <= 100_000, "Enter a whole number from 1 to 100,000."

pub type Multiple = Tenths
  where 1.0 <= it <= 20.0, "Enter a number from 1 to 20, with one decimal at most."

// Kilograms, grams or liters.
pub type Quantity = Int where 0 <= it <= 10_000, "Enter a whole number from 0 to 10,000."

// These limits are far above any real price, and keep ten years of sums from overflowing.
pub type Price = Int where 0 <= it <= 100_000_000, "Enter a whole number from 0 to 100,000,000."
pub type MilkPrice = Int where 0 <= it <= 100_000, "Enter a whole number from 0 to 100,000."

pub type Budget = Int
  where 0 <= it <= 1_000_000_000, "Enter a whole number from 0 to 1,000,000,000."

pub data Census is Json { females: [Count; age_count], males: [Count; age_count] }

pub data Feeding is Json {
  grazing_grown: SheepUnits,
  grazing_young: SheepUnits,
  hay_kilograms: Quantity,
}

// Prices are in tögrög. Fiber is sold by the kilogram, milk by the liter and animals by the head.
pub data Trade is Json {
  fiber_grams: Quantity,
  fiber_price: Price,
  milk_liters: Quantity,
  milk_price: MilkPrice,
  grown_price: Price,
  young_price: Price,
  upkeep: Price,
}

// One species' animals and figures.
pub data Stock is Json {
  census: Census,
  feeding: Feeding,
  breeding: Breeding,
  losses: Losses,
  protected: Protected,
  household_use: Count,
  trade: Trade,
}

pub data Land is Json {
  pasture: Pasture,
  hay_cut: Tonnes,
  hay_for_sale: Tonnes,
  hay_price: Price,
  hay_that_keeps: Percent,
  dzud_hay_multiple: Multiple,
}

pub data Farm is Json {
  stocks: BySpecies<Stock>,
  land: Land,
  living_costs: Budget,
  finances: Finances = Finances {},
}

pub Farm is fields.Fields

pub fn Census.flock(self) -> Flock {
  claim every age in 0..age_count {
    result.females[age] == @females[age] and result.males[age] == @males[age]
  }

  var flock = Flock {}
  for age in 0..age_count {
    flock.females[age] = @females[age]
    flock.males[age] = @males[age]
  }

  flock
}

pub fn Stock.grazing_weights(self) -> Weights {
  Weights { grown: @feeding.grazing_grown.units, young: @feeding.grazing_young.units }
}

// What a flock of this species grazes, in tenths of a sheep unit.
pub fn Stock.grazing(self, flock: Flock) -> Int { @grazing_weights().of(flock, @breeding.age) }

pub fn Stock.grazing_today(self) -> Int {
  claim result == herd_promises.grazing_today(self)

  @grazing(@census.flock())
}

// What the pasture can feed, in tenths of a sheep unit.
pub fn Land.capacity(self) -> Int { @pasture * 10 }

// The nearest percent of the pasture that this much grazing takes. It can be over 100.
pub fn Land.share_of(self, grazing: Int) -> Int { (grazing * 100 + @capacity() / 2) / @capacity() }

// No animal is counted or eaten, nothing is saved or owed, and every other figure is as it was.
pub spec fn Farm.is_cleared_from(self, before: Farm) -> Bool {
  @land == before.land
    and @living_costs == before.living_costs
    and @finances == Finances { ..before.finances, savings: 0, debt: 0 }
    and every species: Species {
      stock = @stocks.at(species)
      stock == Stock { ..before.stocks.at(species), census: stock.census, household_use: 0 }
        and every age in 0..age_count { stock.census.females[age] + stock.census.males[age] == 0 }
    }
}

pub fn Farm.clear_animals(edit self) {
  for species in Species.all {
    edit stock = @stocks.at(species)
    stock.census = Census { females: [0; age_count], males: [0; age_count] }
    stock.household_use = 0
  }

  (@finances.savings, @finances.debt) = (0, 0)
}
