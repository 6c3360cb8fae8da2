// The rules that every species keeps in every year. They're written from the record that the page
// shows and the figures that the family entered, and call none of the code that they judge.
import ./farms { Stock }
import ./flocks { BreedingAge, Cohorts, Flock, age_count, oldest_age }
import ./offtake { Protected }
import ./seasons { FlockYear }
import ./winters { Losses, Winter }

pub spec fn are_kept(year: FlockYear, stock: Stock, winter: Winter, fed: Int) -> Bool {
  closes_the_year(year, stock)
    and adds_up_at_each_age(year)
    and dies_at_the_entered_rate(
      year.opening,
      year.died,
      stock.losses,
      winter,
      own_feed(stock, fed),
    )
    and breeds_only_from_grown_females(year, stock, winter)
    and go_in_order(year.eaten, year.after_usual, stock.protected, stock.breeding.age)
    and go_in_order(year.usual, year.after_usual, stock.protected, stock.breeding.age)
    and go_in_order(year.thinned, year.after_thinning, stock.protected, stock.breeding.age)
    and feeds_the_household(year.eaten, year.usual, year.after_usual, stock)
    and sells_what_it_takes(year.usual, year.after_usual, year.allowance, stock)
}

// The promises about what's left in the end, after any forced sales.
pub spec fn closes_the_year(year: FlockYear, stock: Stock) -> Bool {
  adds_up(year)
    and spares_protected_stock(year.usual, year.closing, stock)
    and spares_protected_stock(year.thinned, year.closing, stock)
    and spares_protected_stock(year.forced, year.closing, stock)
    and spares_protected_stock(year.eaten, year.closing, stock)
    and go_in_order(year.forced, year.closing, stock.protected, stock.breeding.age)
    and leaves(year.after_usual, year.thinned, year.after_thinning)
    and leaves(year.after_thinning, year.forced, year.closing)
}

pub spec fn leaves(before: Flock, gone: Flock, left: Flock) -> Bool {
  every age in 0..age_count {
    left.females[age] == before.females[age] - gone.females[age]
      and left.males[age] == before.males[age] - gone.males[age]
  }
}

pub spec fn heads(flock: Flock) -> Int { flock.females.sum() + flock.males.sum() }

// In tenths of a sheep unit.
pub spec fn grazing(flock: Flock, stock: Stock) -> Int {
  age = stock.breeding.age
  grown = flock.females[age..].sum() + flock.males[age..].sum()
  young = flock.females[..age].sum() + flock.males[..age].sum()
  grown * stock.feeding.grazing_grown.units + young * stock.feeding.grazing_young.units
}

// Each year's herd equals the last plus births, less deaths, sales and household use.
spec fn adds_up(year: FlockYear) -> Bool {
  sold = heads(year.usual) + heads(year.thinned) + heads(year.forced)
  heads(year.closing)
    == heads(year.opening) + year.born - heads(year.died) - sold - heads(year.eaten)
}

// No animal dies or is sold that wasn't there, and none changes sex or skips a birthday.
spec fn adds_up_at_each_age(year: FlockYear) -> Bool {
  ages_by_a_year(
    year.opening.females, year.died.females, year.eaten.females, year.usual.females,
    year.after_usual.females,
  )
    and ages_by_a_year(
      year.opening.males, year.died.males, year.eaten.males, year.usual.males,
      year.after_usual.males,
    )
}

spec fn ages_by_a_year(
  opening: Cohorts,
  died: Cohorts,
  eaten: Cohorts,
  usual: Cohorts,
  after_usual: Cohorts,
) -> Bool {
  already_oldest = opening[oldest_age] - died[oldest_age]
  (every age in 0..age_count { died[age] <= opening[age] }) and every age in 1..age_count {
    after_usual[age] + eaten[age] + usual[age]
      == opening[age - 1] - died[age - 1] + (if age == oldest_age { already_oldest } else { 0 })
  }
}

// A species that's given hay is as well fed as the herd. One that's given none counts as unfed.
pub spec fn own_feed(stock: Stock, herd_fed: Int) -> Int {
  if stock.feeding.hay_kilograms > 0 { herd_fed } else { 0 }
}

// The chance of dying, in ten-thousandths. It runs in a straight line from the figure for full hay
// to the one for none, and last spring's young lose a further share of those that this leaves.
pub spec fn loss_rate(losses: Losses, winter: Winter, fed: Int, age: Int) -> Int {
  with_hay = if winter == :dzud { losses.dzud_fed } else { losses.ordinary_fed }
  without = if winter == :dzud { losses.dzud_unfed } else { losses.ordinary_unfed }
  rate = with_hay * 100 + max(0, without - with_hay) * (100 - fed)
  if age == 0 { rate + (10_000 - rate) * losses.first_winter / 100 } else { rate }
}

// At each age and sex, the winter kills at that rate, to within one animal.
pub spec fn dies_at_the_entered_rate(
  opening: Flock,
  died: Flock,
  losses: Losses,
  winter: Winter,
  fed: Int,
) -> Bool {
  every age in 0..age_count {
    rate = loss_rate(losses, winter, fed, age)
    (died.females[age] * 10_000 - opening.females[age] * rate).abs() < 10_000
      and (died.males[age] * 10_000 - opening.males[age] * rate).abs() < 10_000
  }
}

// How many would die if parts of an animal could, in ten-thousandths.
pub spec fn exact_deaths(cohorts: Cohorts, losses: Losses, winter: Winter, fed: Int) -> Int {
  cohorts[0] * loss_rate(losses, winter, fed, 0)
    + cohorts[1..].sum() * loss_rate(losses, winter, fed, 1)
}

// If a grown animal is sold or eaten, the protected number of grown ones of its sex are left. If a
// young one is, then there are enough left of all ages to make up that number.
pub spec fn spares_protected_stock(gone: Flock, left: Flock, stock: Stock) -> Bool {
  spares(gone.females, left.females, stock.protected.females, stock.breeding.age)
    and spares(gone.males, left.males, stock.protected.males, stock.breeding.age)
}

spec fn spares(gone: Cohorts, left: Cohorts, protected: Int, breeding_age: Int) -> Bool {
  require 0 <= breeding_age <= age_count

  (gone[breeding_age..].sum() == 0 or left[breeding_age..].sum() >= protected)
    and (gone.sum() == 0 or left.sum() >= protected)
}

// Grown males go first, then grown females, young males and young females. None of a group goes
// while an earlier group has one to spare.
pub spec fn go_in_order(gone: Flock, left: Flock, protected: Protected, age: BreedingAge) -> Bool {
  no_grown_males = left.males[age..].sum() <= protected.males
  no_grown = no_grown_males and left.females[age..].sum() <= protected.females
  (gone.females[age..].sum() == 0 or no_grown_males)
    and (gone.males[..age].sum() == 0 or no_grown)
    and (gone.females[..age].sum() == 0 or (no_grown and left.males.sum() <= protected.males))
    and go_by_age(gone.females, left.females, age)
    and go_by_age(gone.males, left.males, age)
}

// No grown animal goes while an older one stays, and no young one while a younger one stays.
pub spec fn go_by_age(gone: Cohorts, left: Cohorts, breeding_age: BreedingAge) -> Bool {
  every age in 0..age_count {
    every other in 0..age_count {
      gone[age] == 0 or not goes_before(other, age, breeding_age) or left[other] == 0
    }
  }
}

pub spec fn goes_before(first: Int, second: Int, breeding_age: Int) -> Bool {
  breeding_age <= second < first or first < second < breeding_age
}

// In these three, a grown animal counts for `grown` toward some amount, and a young one for
// `young`. This says that only protected stock is left, or that the next to go would count for
// nothing.
pub spec fn has_given_all(
  left: Flock,
  protected: Protected,
  age: BreedingAge,
  grown: Int,
  young: Int,
) -> Bool {
  if left.males[age..].sum() > protected.males or left.females[age..].sum() > protected.females {
    grown == 0
  } else {
    young == 0 or (left.males.sum() <= protected.males and left.females.sum() <= protected.females)
  }
}

// None of those that went counted for nothing.
pub spec fn each_counts(gone: Flock, age: BreedingAge, grown: Int, young: Int) -> Bool {
  (grown > 0 or gone.females[age..].sum() + gone.males[age..].sum() == 0)
    and (young > 0 or gone.females[..age].sum() + gone.males[..age].sum() == 0)
}

// The young go last.
pub spec fn last_counts_for(gone: Flock, age: BreedingAge, grown: Int, young: Int) -> Int {
  if gone.females[..age].sum() + gone.males[..age].sum() > 0 { young } else { grown }
}

// The mothers are the females who had reached the breeding age by last autumn and lived through
// the winter, if there was a sire of that age. They bear at the entered rate, to within one animal.
spec fn breeds_only_from_grown_females(year: FlockYear, stock: Stock, winter: Winter) -> Bool {
  age = stock.breeding.age
  has_sire = stock.breeding.borrows_sire or year.opening.males[age..].sum() > 0
  of_age = year.opening.females[age..].sum() - year.died.females[age..].sum()
  year.mothers == (if has_sire { of_age } else { 0 })
    and births_owed(year, stock, winter).abs() < 100
}

// Nothing is left but protected stock.
pub spec fn is_all_protected(flock: Flock, stock: Stock) -> Bool {
  flock.females.sum() <= stock.protected.females and flock.males.sum() <= stock.protected.males
}

// The household takes the number that was entered. It only goes short if nothing is left but
// protected stock, and then nothing is sold.
pub spec fn feeds_the_household(eaten: Flock, sold: Flock, left: Flock, stock: Stock) -> Bool {
  heads(eaten) == stock.household_use
    or (heads(eaten) < stock.household_use and is_all_protected(left, stock) and heads(sold) == 0)
}

// The flock ends within its allowance, unless only protected stock is left. If any are sold, it
// ends less than one animal's grazing below the allowance.
pub spec fn sells_what_it_takes(sold: Flock, left: Flock, allowance: Int, stock: Stock) -> Bool {
  hungrier = max(stock.feeding.grazing_grown.units, stock.feeding.grazing_young.units)
  (grazing(left, stock) <= allowance or is_all_protected(left, stock))
    and (heads(sold) == 0 or grazing(left, stock) + hungrier > allowance)
}

// Thinning takes this percentage of the head that the usual sales leave, rounded down. It takes
// fewer only if nothing but protected stock is left.
pub spec fn is_thinned_by(year: FlockYear, stock: Stock, percent: Int) -> Bool {
  thins_by(percent, year.after_usual, year.thinned, year.after_thinning, stock)
}

pub spec fn thins_by(percent: Int, before: Flock, gone: Flock, left: Flock, stock: Stock) -> Bool {
  short_by = heads(before) * percent - heads(gone) * 100
  short_by >= 0 and (short_by < 100 or is_all_protected(left, stock))
}

// What a year's rounding leaves over of a death, in ten-thousandths. It's negative if it rounded
// up.
pub spec fn deaths_owed(
  opening: Flock,
  died: Flock,
  losses: Losses,
  winter: Winter,
  fed: Int,
) -> Int {
  exact_deaths(opening.females, losses, winter, fed)
    + exact_deaths(opening.males, losses, winter, fed)
    - heads(died) * 10_000
}

// The same for a birth, in hundredths.
pub spec fn births_owed(year: FlockYear, stock: Stock, winter: Winter) -> Int {
  rate = if winter == :dzud { stock.breeding.rate_after_dzud } else { stock.breeding.rate }
  year.mothers * rate - year.born * 100
}

// How many more daughters than sons were born, whatever became of them in the autumn.
pub spec fn daughters_ahead(year: FlockYear) -> Int {
  (year.after_usual.females[0] + year.eaten.females[0] + year.usual.females[0])
    - (year.after_usual.males[0] + year.eaten.males[0] + year.usual.males[0])
}
