// The animals of one species, by age and sex.
import ./rates { Percent }

// Ages are whole years at the autumn count, so last spring's young are 0. The oldest age stands
// for itself and all above it, as it does in Mongolian, which has names for just six.
pub const oldest_age = 5
pub const age_count = oldest_age + 1

pub type Age = Int where 0 <= it <= oldest_age
pub type BreedingAge = Int where 1 <= it <= oldest_age, "Enter an age from 1 to 5."

// Animals are whole, and there are never fewer than none.
pub type Heads = Int where it >= 0

// A number of animals that a person enters. The limit keeps ten years of sums far from overflowing.
pub type Count = Int where 0 <= it <= 9999, "Enter a whole number from 0 to 9,999."

// How many animals of one sex there are at each age.
pub type Cohorts = [Heads; age_count]

pub data Flock { females: Cohorts = [0; age_count], males: Cohorts = [0; age_count] }

// An animal is grown once it has reached the breeding age, and is young until then.
pub fn grown(cohorts: Cohorts, breeding_age: BreedingAge) -> Heads { cohorts[breeding_age..].sum() }
pub fn young(cohorts: Cohorts, breeding_age: BreedingAge) -> Heads { cohorts[..breeding_age].sum() }

pub fn Flock.heads(self) -> Heads { @females.sum() + @males.sum() }

// Rounded down.
pub fn Flock.percent_of_heads(self, percent: Percent) -> Heads { @heads() * percent / 100 }

pub fn Flock.grown(self, breeding_age: BreedingAge) -> Heads {
  grown(@females, breeding_age) + grown(@males, breeding_age)
}

pub fn Flock.young(self, breeding_age: BreedingAge) -> Heads {
  young(@females, breeding_age) + young(@males, breeding_age)
}

pub spec fn Flock.includes(self, part: Flock) -> Bool {
  every age in 0..age_count {
    part.females[age] <= @females[age] and part.males[age] <= @males[age]
  }
}

pub fn Flock.plus(self, more: Flock) -> Flock {
  var all = self
  for age in 0..age_count {
    all.females[age] += more.females[age]
    all.males[age] += more.males[age]
  }

  all
}

pub fn Flock.without(self, part: Flock) -> Flock {
  proved require @includes(part)
  claim every age in 0..age_count {
    result.females[age] == @females[age] - part.females[age]
      and result.males[age] == @males[age] - part.males[age]
  }

  claim result.heads() == @heads() - part.heads()

  Flock { females: minus(@females, part.females), males: minus(@males, part.males) }
}

fn minus(all: Cohorts, part: Cohorts) -> Cohorts {
  var left = all
  for age in 0..age_count { left[age] -= part[age] }
  left
}

// Everyone is a year older, and this spring's young take the empty place at age 0.
pub fn Flock.a_year_on(self, daughters: Heads, sons: Heads) -> Flock {
  claim result.heads() == @heads() + daughters + sons

  Flock { females: older(@females, daughters), males: older(@males, sons) }
}

fn older(cohorts: Cohorts, born: Heads) -> Cohorts {
  [born, cohorts[0], cohorts[1], cohorts[2], cohorts[3], cohorts[4] + cohorts[5]]
}
