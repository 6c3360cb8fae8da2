// Which animals leave the flock in autumn, for the household's table or for the market.
import json { Json }
import ./flocks { BreedingAge, Cohorts, Count, Flock, Heads, age_count, grown, young }
import ./promises { goes_before }

// How many animals of each sex the family keeps to breed from, whatever happens.
pub data Protected is Json { females: Count, males: Count }

// A number of animals in each of four groups, in the order in which they're let go.
pub data Groups {
  grown_males: Heads,
  grown_females: Heads,
  young_males: Heads,
  young_females: Heads,
}

spec fn Groups.weight(self, weights: Weights) -> Int {
  (@grown_males + @grown_females) * weights.grown + (@young_males + @young_females) * weights.young
}

spec fn Groups.grown(self) -> Int { @grown_males + @grown_females }
spec fn Groups.young(self) -> Int { @young_males + @young_females }

// What one animal counts for toward an amount that has to go, such as the grass that it eats or
// the price that it fetches.
pub data Weights { grown: Int, young: Int } where grown >= 0 and young >= 0

pub fn Weights.of(self, flock: Flock, breeding_age: BreedingAge) -> Int {
  claim result == @total(flock, breeding_age)

  flock.grown(breeding_age) * @grown + flock.young(breeding_age) * @young
}

pub spec fn Weights.total(self, flock: Flock, age: BreedingAge) -> Int {
  (flock.females[age..].sum() + flock.males[age..].sum()) * @grown
    + (flock.females[..age].sum() + flock.males[..age].sum()) * @young
}

// The protected number of grown animals is left, or all of them if there were fewer. Where there
// were fewer, young ones are left to make up the number.
pub spec fn keeps_stock(
  before: Flock,
  after: Flock,
  protected: Protected,
  age: BreedingAge,
) -> Bool {
  keeps(before.females, after.females, protected.females, age)
    and keeps(before.males, after.males, protected.males, age)
}

spec fn keeps(before: Cohorts, after: Cohorts, protected: Int, age: BreedingAge) -> Bool {
  after[age..].sum() >= min(protected, before[age..].sum())
    and after.sum() >= min(protected, before.sum())
}

// Takes animals out of the flock until their weights come to `amount`, the next would count for
// nothing, or only the protected stock is left, and returns them.
pub fn let_go(
  edit flock: Flock,
  amount: Int,
  weights: Weights,
  protected: Protected,
  age: BreedingAge,
) -> Flock {
  claim every at in 0..age_count {
    flock.females[at] == (old flock).females[at] - result.females[at]
      and flock.males[at] == (old flock).males[at] - result.males[at]
  }

  claim flock.heads() == (old flock).heads() - result.heads()
  claim weights.total(flock, age) == weights.total(old flock, age) - weights.total(result, age)
  claim keeps_stock(old flock, flock, protected, age)
  claim promises.go_in_order(result, flock, protected, age)

  // Enough go, and no more than it takes.
  claim weights.total(result, age) >= amount
    or promises.has_given_all(flock, protected, age, weights.grown, weights.young)
  claim promises.heads(result) == 0
    or weights.total(result, age)
        - promises.last_counts_for(result, age, weights.grown, weights.young)
      < amount
  claim promises.each_counts(result, age, weights.grown, weights.young)

  chosen = choose(spare(flock, protected, age), amount, weights)
  gone = Flock {
    females: pick(flock.females, chosen.grown_females, chosen.young_females, age),
    males: pick(flock.males, chosen.grown_males, chosen.young_males, age),
  }

  flock = flock.without(gone)
  prove promises.go_by_age(gone.females, flock.females, age)
  prove promises.go_by_age(gone.males, flock.males, age)
  prove flock.males[age..].sum() == (old flock).males[age..].sum() - chosen.grown_males
  prove flock.males[..age].sum() == (old flock).males[..age].sum() - chosen.young_males
  prove flock.males.sum() == flock.males[age..].sum() + flock.males[..age].sum()
  gone
}

fn spare(flock: Flock, protected: Protected, age: BreedingAge) -> Groups {
  (grown_males, young_males) = spare_of_sex(flock.males, protected.males, age)
  (grown_females, young_females) = spare_of_sex(flock.females, protected.females, age)
  Groups { grown_males, grown_females, young_males, young_females }
}

fn spare_of_sex(cohorts: Cohorts, protected: Heads, age: BreedingAge) -> (Heads, Heads) {
  missing = max(0, protected - grown(cohorts, age))
  (max(0, grown(cohorts, age) - protected), max(0, young(cohorts, age) - missing))
}

fn choose(spare: Groups, amount: Int, weights: Weights) -> Groups {
  claim result.grown_males <= spare.grown_males and result.grown_females <= spare.grown_females
  claim result.young_males <= spare.young_males and result.young_females <= spare.young_females
  claim result.weight(weights) >= amount
    or (if result.grown() < spare.grown() {
      weights.grown == 0
    } else {
      result == spare or weights.young == 0
    })

  claim result.grown() == 0 or weights.grown > 0
  claim result.young() == 0 or weights.young > 0
  claim result.grown() + result.young() == 0
    or result.weight(weights) - (if result.young() > 0 { weights.young } else { weights.grown })
      < amount
  claim result.grown_females == 0 or result.grown_males == spare.grown_males
  claim result.young_males + result.young_females == 0
    or (result.grown_males == spare.grown_males and result.grown_females == spare.grown_females)
  claim result.young_females == 0 or result.young_males == spare.young_males

  var left = amount
  grown_males = enough(edit left, spare.grown_males, weights.grown)
  grown_females = enough(edit left, spare.grown_females, weights.grown)
  young_males = enough(edit left, spare.young_males, weights.young)
  young_females = enough(edit left, spare.young_females, weights.young)
  Groups { grown_males, grown_females, young_males, young_females }
}

// Counts out as many of a group as `left` calls for, and takes their weight off it. An animal that
// counts for nothing stays, and so do all that would have gone after it.
fn enough(edit left: Int, available: Heads, weight: Int) -> Heads {
  if available > 0 and weight == 0 { left = 0 }
  if left <= 0 or available == 0 { return 0 }
  count = min(available, left.ceil_div(weight))
  left -= count * weight
  count
}

// The oldest of the grown animals go first. Of the young it's the youngest, since the others will
// be the first to breed.
fn pick(
  cohorts: Cohorts,
  grown_count: Heads,
  young_count: Heads,
  breeding_age: BreedingAge,
) -> Cohorts {
  proved require grown_count <= grown(cohorts, breeding_age)
  proved require young_count <= young(cohorts, breeding_age)
  claim every age in 0..age_count { result[age] <= cohorts[age] }
  claim result[breeding_age..].sum() == grown_count and result[..breeding_age].sum() == young_count
  claim every age in 0..age_count {
    every other in 0..age_count {
      result[age] == 0
        or not goes_before(other, age, breeding_age)
        or result[other] == cohorts[other]
    }
  }

  var picked: Cohorts = [0; age_count]
  for age in 0..age_count {
    wanted = if age >= breeding_age {
      grown_count - cohorts[age + 1..].sum()
    } else {
      young_count - cohorts[..age].sum()
    }

    picked[age] = wanted.clamp(0, cohorts[age])
  }

  picked
}
