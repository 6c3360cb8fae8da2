import ./animals { by_species }
import ./example { example_farm }
import ./farms { Census, Farm, Land }
import ./fixtures { goat_farm, goat_plan, round_stock, still_farm }
import ./notebooks { example_notebook }
import ./outlooks { outlook_for }
import ./plans { Plan }

const every_year: List<YearNumber> = [1, 2, 3, 4, 5, 6, 7, 8, 9, 10]

// One species has the whole pasture. The others have no animals, and figures that are far from its.
fn alone(
  species: Species,
  stock: Stock,
  land: Land,
  pace: YearNumber = 1,
  dzud: YearNumber? = none,
) -> List<Caution> {
  absent = Stock {
    ..example_farm.stocks.horses,
    census: Census { females: [0; 6], males: [0; 6] },
    household_use: 0,
  }

  farm = Farm {
    ..goat_farm,
    stocks: by_species(one => if one == species { stock } else { absent }),
    land,
  }

  plan = Plan {
    ..goat_plan,
    shares: goat_plan.shares.slide(species, 100),
    years_to_get_there: pace,
  }

  cautions(outlook_for(farm, plan, dzud))
}

// 140 animals that are all protected, and graze 140 sheep units.
const still = still_farm().stocks.goats

fn pasture(units: Int) -> Land { Land { ..goat_farm.land, pasture: units } }

test "a pasture that's just full isn't said to be too small" {
  species = each(Species.all)
  expect alone(species, still, pasture(140)) == []
  expect alone(species, still, pasture(139))
    == [:too_large(every_year), :held_over_share(species, every_year)]
}

// The years whose winters the warnings say that the herd goes into thin.
fn said_to_be_thin(found: [Caution]) -> List<Int> {
  var winters = List<Int>()
  for caution in found {
    if caution is :too_large_today { winters.push(1) }
    if caution is :too_large(years) { winters.append(years.map(year => year + 1)) }
  }

  winters.filter(year => year <= year_count)
}

test "a winter is warned of just if the herd goes into it short of grass" (
  drawn: Farm,
  plan: Plan,
) {
  // No animal needs hay here, so only the grass can leave the herd less than fully fed.
  var farm = drawn
  for species in Species.all { farm.stocks.at(species).feeding.hay_kilograms = 0 }
  outlook = outlook_for(farm, plan, none)
  expect said_to_be_thin(cautions(outlook))
    == outlook.years.filter(year => year.fed < 100).map(year => Int(year.number))
}

test "a flock that's sold down to its share isn't said to stay above it" {
  // It starts at 105 sheep units.
  expect alone(each(Species.all), round_stock, pasture(90)) == [:too_large_today]
}

test "a protected flock is above its share only once it's above the year's allowance too" {
  // It starts at 120 sheep units, and is 140 from the first autumn on.
  expect alone(:goats, still, pasture(140), pace: 10) == []

  // This one starts at 140 and can be sold down to 120, while its allowance falls by 5 a year.
  var stock = Stock {
    ..still,
    census: Census { females: [0, 0, 0, 0, 0, 100], males: [0, 0, 0, 0, 0, 40] },
  }

  stock.protected.males = 20
  expect alone(:goats, stock, pasture(90), pace: 10)
    == [:too_large_today, :too_large(every_year), :held_over_share(:goats, every_year[4..])]
}

test "a share is filled if the flock ever comes within one grown animal of all of it" {
  species = each(Species.all)
  expect alone(species, still, pasture(141), dzud: 5) == []
  expect alone(species, still, pasture(142), pace: each(1, 10))
    == [:below_share(species, :slow_breeding)]
}

test "a share with no animals to graze it" {
  species = each(Species.all)
  stock = Stock { ..still, census: Census { females: [0; 6], males: [0; 6] } }
  expect alone(species, stock, pasture(140)) == [:none_to_graze(species)]
}

test "one kilogram too little hay is too little" {
  var stock = still
  (stock.feeding.hay_kilograms, stock.census.males[5]) = (7, 3)
  land = Land { ..pasture(143), hay_cut: 1 }
  expect alone(each(Species.all), stock, land) == [:short_of_hay(every_year)]
}

test "a household that gets only part of its meat is short" {
  // Five of the 40 males can be spared.
  var stock = still
  (stock.protected.males, stock.household_use) = (35, 2)
  species = each(Species.all)
  expect alone(species, stock, pasture(138)) == [:short_of_meat(species, every_year[2..])]
}

test "a sire is missed only once there's a grown female, and not if one is borrowed" {
  var stock = Stock { ..still, census: Census { females: [100, 0, 0, 0, 0, 0], males: [0; 6] } }
  stock.breeding.age = 4
  species = each(Species.all)
  expect alone(species, stock, pasture(100)) == [:without_sire(species, every_year[4..])]
  stock.breeding.borrows_sire = true
  expect alone(species, stock, pasture(100)) == []
}

test "a kept species that gains from a severe winter is always warned of" (farm: Farm, plan: Plan) {
  found = cautions(outlook_for(farm, plan, none))
  for species in Species.all {
    stock = farm.stocks.at(species)
    if stock.census.flock().heads() == 0 or found.has(:mild_dzud(species)) { continue }
    expect stock.breeding.rate_after(:dzud) <= stock.breeding.rate_after(:ordinary)
    for fed in 0..=100 {
      expect stock.losses.rate(:dzud, fed) >= stock.losses.rate(:ordinary, fed)
    }
  }
}

test "any one milder figure is warned of, unless the species has no animals" {
  // Each of the severe winter's figures is one milder than the ordinary one, the same or one worse.
  (fed, unfed, young) = (each(-1..=1), each(-1..=1), each(-1..=1))
  (species, heads) = (each(Species.all), each(0, 1))
  var farm = example_farm
  edit stock = farm.stocks.at(species)
  stock.census = Census { females: [0; 6], males: [heads, 0, 0, 0, 0, 0] }
  stock.losses.dzud_fed = stock.losses.ordinary_fed + fed
  stock.losses.dzud_unfed = stock.losses.ordinary_unfed + unfed
  stock.breeding.rate_after_dzud = stock.breeding.rate - young

  warned = cautions(outlook_for(farm, goat_plan, 5)).filter(caution => caution is :mild_dzud(_))
  expect warned
    == if heads > 0 and [fed, unfed, young].has(-1) { [:mild_dzud(species)] } else { [] }
}

// Drawn farms seldom sell a species that never fills its share, but the example family often does.
test "slow breeding is never blamed for a species that's sold, nor the pace for any other sale" {
  plan = Plan { ..each(example_notebook().plans).plan, years_to_get_there: each(1..=year_count) }
  for dzud_year in 1..=year_count {
    outlook = outlook_for(example_farm, plan, dzud_year)
    found = cautions(outlook)
    for species in Species.all {
      sold = outlook.years.sum(year => year.flocks.at(species).heads_sold())
      usual = outlook.years.sum(year => year.flocks.at(species).usual.heads())
      expect sold == 0 or not found.has(:below_share(species, :slow_breeding))
      expect (usual > 0 and usual == sold) or not found.has(:below_share(species, :sold(:usual)))
    }
  }
}
