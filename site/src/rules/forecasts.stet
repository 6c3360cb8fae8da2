// Follows the whole herd, and the family's money, through ten years under one plan.
import ./animals { BySpecies, Species, by_species }
import ./balance_promises
import ./balances { Balance, settle }
import ./farms { Farm }
import ./flocks { Flock }
import ./herd_promises
import ./money { Cash, cash_for }
import ./money_promises
import ./plans { Plan, Tonnes, YearNumber, year_count }
import ./promises
import ./rates { Percent, half }
import ./seasons { FlockYear, Remainders, live_a_year }
import ./winters { Haystack, Kilograms, Winter, cover }

pub type Herd = BySpecies<Flock>

// `fed` is how well the herd comes through the winter, counting both its hay and last summer's
// grass. It doesn't apply to a species that's given no hay. `remainders` go on to the next year.
pub data Year {
  key number: YearNumber,
  winter: Winter,
  hay: Haystack,
  hay_bought: Tonnes,
  fed: Percent,
  flocks: BySpecies<FlockYear>,
  cash: Cash,
  balance: Balance,
  remainders: BySpecies<Remainders>,
}

pub fn Year.opening(self) -> Herd { by_species(species => @flocks.at(species).opening) }
pub fn Year.closing(self) -> Herd { by_species(species => @flocks.at(species).closing) }

pub fn Year.heads_lost(self) -> Int { @flocks.sum(flock => flock.died.heads()) }
pub fn Year.heads_thinned(self) -> Int { @flocks.sum(flock => flock.thinned.heads()) }
pub fn Year.heads_forced(self) -> Int { @flocks.sum(flock => flock.forced.heads()) }

pub fn counted_herd(farm: Farm) -> Herd {
  by_species(species => farm.stocks.at(species).census.flock())
}

// What a herd grazes, in tenths of a sheep unit.
pub fn grazing(farm: Farm, herd: Herd) -> Int {
  claim result == herd_promises.grass_for(herd, farm)

  Species.all.sum(species => farm.stocks.at(species).grazing(herd.at(species)))
}

pub fn grazing_today(farm: Farm) -> Int {
  claim result == herd_promises.grass_today(farm)

  farm.stocks.sum(stock => stock.grazing_today())
}

// A species' allowance moves in even steps, from what it grazes today to its share of the pasture.
// A rising one is rounded down too, or together they could come to more than the pasture.
pub fn allowance(farm: Farm, plan: Plan, species: Species, year: YearNumber) -> Int {
  claim herd_promises.moves_in_even_steps(result, farm, plan, species, year)

  today = farm.stocks.at(species).grazing_today()
  goal = farm.land.capacity() * plan.shares.at(species) / 100
  years_left = max(0, plan.years_to_get_there - year)
  goal + ((today - goal) * years_left).floor_div(plan.years_to_get_there)
}

pub fn forecast(farm: Farm, plan: Plan, dzud_year: YearNumber?) -> List<Year> {
  claim result.size == year_count
  claim every at, year in result {
    year.number == at + 1 and (year.winter == :dzud) == (dzud_year == at + 1)
  }

  claim every year in result { herd_promises.are_kept(year, farm, plan) }
  claim every year in result {
    herd_promises.thins_before_the_dzud(year, farm, plan, dzud_year)
  }

  claim every year in result { money_promises.are_kept(year, farm) }
  claim every year in result {
    balance_promises.are_kept(year.balance, year.cash, year.flocks, farm)
  }

  claim herd_promises.starts_from_the_count(result[0], farm)
  claim every at in 1..year_count { herd_promises.follows(result[at], result[at - 1], farm) }
  claim every count in 0..=year_count { herd_promises.round_fairly(result[..count], farm) }
  claim is_worked_out_in_turn(result, farm, plan, dzud_year)

  var years = List<Year>()
  for number in 1..=year_count {
    invariant years.is_empty() or herd_promises.starts_from_the_count(years[0], farm)
    invariant every at in 1..years.size { herd_promises.follows(years[at], years[at - 1], farm) }
    invariant years.is_empty() or carry_what_is_owed(years[years.size - 1].remainders, years, farm)
    invariant every count in 0..=years.size { herd_promises.round_fairly(years[..count], farm) }
    invariant is_worked_out_in_turn(years, farm, plan, dzud_year)

    years.push(work_out_year(start_after(years.last(), farm), number, farm, plan, dzud_year))
    prove carry_what_is_owed(years[years.size - 1].remainders, years, farm)
    prove herd_promises.round_fairly(years, farm)
  }

  years
}

// All that a year takes over from the one before. `old_hay` is the leftover hay that has kept.
data Start { herd: Herd, old_hay: Kilograms, balance: Int, remainders: BySpecies<Remainders> }

// With no last year, it's what the family entered.
fn start_after(last: Year?, farm: Farm) -> Start {
  Start {
    herd: last?.closing() else counted_herd(farm),
    old_hay: (last?.hay.left() else 0) * farm.land.hay_that_keeps / 100,
    balance: last?.balance.closing else farm.finances.balance_today(),
    remainders: last?.remainders else by_species(_ => Remainders {}),
  }
}

// Feeds the herd, lets each species live its year, and then settles the money.
fn work_out_year(
  start: Start,
  number: YearNumber,
  farm: Farm,
  plan: Plan,
  dzud_year: YearNumber?,
) -> Year {
  claim result.number == number and (result.winter == :dzud) == (dzud_year == number)
  claim opens_with(result, start.herd) and result.balance.opening == start.balance
  claim result.hay.stored == start.old_hay + herd_promises.new_hay(result, farm)
  claim herd_promises.are_kept(result, farm, plan)
  claim herd_promises.thins_before_the_dzud(result, farm, plan, dzud_year)
  claim money_promises.are_kept(result, farm)
  claim balance_promises.are_kept(result.balance, result.cash, result.flocks, farm)
  claim every species: Species {
    result.remainders.at(species).carry_on_from(
      start.remainders.at(species),
      result.flocks.at(species),
      farm.stocks.at(species),
      result.winter,
      result.fed,
    )
  }

  winter: Winter = if dzud_year == number { :dzud } else { :ordinary }
  thinning: Percent = if dzud_year == number + 1 { plan.thinning } else { 0 }
  hay_bought = min(plan.hay_bought, farm.land.hay_for_sale)
  hay = Haystack {
    stored: start.old_hay + (farm.land.hay_cut + hay_bought) * 1000,
    needed: hay_needed(farm, start.herd, winter),
  }

  // A herd that has outgrown its pasture goes into the winter thin, and hay can't make up for that.
  fed = hay.cover() * cover(farm.land.capacity(), grazing(farm, start.herd)) / 100

  var remainders = start.remainders
  var flocks = by_species(
    species => live_a_year(
      start.herd.at(species),
      farm.stocks.at(species),
      winter,
      fed,
      allowance(farm, plan, species, number),
      thinning,
      edit remainders.at(species),
    )
  )
  spec unforced = flocks
  prove every species: Species {
    promises.are_kept(flocks.at(species), farm.stocks.at(species), winter, fed)
  }

  var cash = cash_for(flocks, hay_bought, start.balance, farm)
  balance = settle(edit flocks, edit cash, start.balance, farm)

  // Forced sales leave the rest of each species' year as it was.
  prove every species: Species {
    promises.are_kept(flocks.at(species), farm.stocks.at(species), winter, fed)
  }

  prove every species: Species {
    promises.daughters_ahead(flocks.at(species)) == promises.daughters_ahead(unforced.at(species))
  }

  Year { number, winter, hay, hay_bought, fed, flocks, cash, balance, remainders }
}

fn hay_needed(farm: Farm, herd: Herd, winter: Winter) -> Kilograms {
  claim result == herd_promises.hay_for(herd, farm, winter)

  ordinary = Species.all.sum(
    species => herd.at(species).heads() * farm.stocks.at(species).feeding.hay_kilograms
  )
  match winter {
    :ordinary => ordinary
    :dzud => ordinary * farm.land.dzud_hay_multiple.units / 10
  }
}

// The rest of this file is for the prover.

spec fn opens_with(year: Year, herd: Herd) -> Bool {
  every species: Species { year.flocks.at(species).opening == herd.at(species) }
}

// Each carry starts at half an animal, and has gained all that rounding has left over in these
// years. Carries and deaths are in ten-thousandths of an animal, and births in hundredths.
spec fn carry_what_is_owed(remainders: BySpecies<Remainders>, years: [Year], farm: Farm) -> Bool {
  every species: Species {
    held = remainders.at(species)
    held.deaths.carry == half + herd_promises.deaths_owed(years, farm, species)
      and held.births.rounding.carry == half + herd_promises.births_owed(years, farm, species) * 100
      and held.births.daughters_ahead() == herd_promises.daughters_ahead(years, species)
  }
}

// This lets a proof compare two forecasts, a year at a time.
spec fn is_worked_out_in_turn(
  years: [Year],
  farm: Farm,
  plan: Plan,
  dzud_year: YearNumber?,
) -> Bool {
  every at, year in years {
    start = start_after(years.get(at - 1), farm)
    work_out_year(start, year.number, farm, plan, dzud_year) returns _
      and work_out_year(start, year.number, farm, plan, dzud_year) == year
  }
}

// Until the autumn before the dzud, every year is just what it is at 0%. With no dzud, or one in
// year 1, that's all ten.
pub proof fn thinning_changes_no_earlier_year(
  farm: Farm,
  plan: Plan,
  dzud_year: YearNumber?,
  number: YearNumber,
) {
  require if dzud_year is some(dzud) { dzud == 1 or number < dzud - 1 }

  spec thinned = forecast(farm, plan, dzud_year)
  spec unthinned = forecast(farm, Plan { ..plan, thinning: 0 }, dzud_year)
  claim thinned[number - 1] == unthinned[number - 1]

  if number > 1 {
    thinning_changes_no_earlier_year(farm, plan, dzud_year, number - 1)
  }

  thinning_changes_no_other_autumn(
    start_after(thinned.get(number - 2), farm),
    number,
    farm,
    plan,
    dzud_year,
  )
}

proof fn thinning_changes_no_other_autumn(
  start: Start,
  number: YearNumber,
  farm: Farm,
  plan: Plan,
  dzud_year: YearNumber?,
) {
  require dzud_year != number + 1

  claim if work_out_year(start, number, farm, plan, dzud_year) returns one
      and work_out_year(
        start,
        number,
        farm,
        Plan { ..plan, thinning: 0 },
        dzud_year,
      ) returns other {
    one == other
  }
}
