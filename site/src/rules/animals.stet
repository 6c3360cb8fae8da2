// The four kinds of animal that share the pasture.
import json { Json }

// `one` has to fit an animal of either sex.
pub table Species | title: Str | one: Str         | many: Str | fiber: Str | color: Literal {
  goats           | "Goats"    | "goat"           | "goats"   | "Cashmere" | "var(--goats)"
  sheep           | "Sheep"    | "sheep"          | "sheep"   | "Wool"     | "var(--sheep)"
  cattle          | "Cattle"   | "head of cattle" | "cattle"  | "Hair"     | "var(--cattle)"
  horses          | "Horses"   | "horse"          | "horses"  | "Hair"     | "var(--horses)"
}

pub Species is Json

// One value for each species.
pub data BySpecies<T> { goats: T, sheep: T, cattle: T, horses: T }
pub BySpecies<T: Json> is Json

pub fn by_species<T>(make: fn(Species) -> T) -> BySpecies<T> {
  BySpecies {
    goats: make(:goats),
    sheep: make(:sheep),
    cattle: make(:cattle),
    horses: make(:horses),
  }
}

pub fn BySpecies.at(self, species: Species) -> edit T {
  match species {
    :goats => @goats
    :sheep => @sheep
    :cattle => @cattle
    :horses => @horses
  }
}

// The promises look up a species with `at` too, so they wouldn't notice a mix-up in it.
pub proof fn each_species_has_its_own_field(values: BySpecies<Int>) {
  claim values.at(:goats) == values.goats and values.at(:sheep) == values.sheep
  claim values.at(:cattle) == values.cattle and values.at(:horses) == values.horses
}

pub fn BySpecies.sum(self, amount: fn(T) -> Int) -> Int {
  amount(@goats) + amount(@sheep) + amount(@cattle) + amount(@horses)
}

test "each species has its own value" {
  var letters = by_species(species => species.title.size)
  letters.at(:sheep) = 100
  expect Species.all.map(species => letters.at(species)) == [5, 100, 6, 6]
  expect letters.sum(count => count) == 117
}
