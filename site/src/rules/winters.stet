// How far the hay goes, and who doesn't live to see the spring.
import json { Json }
import ./flocks { Cohorts, Flock, age_count }
import ./promises
import ./rates { Percent, Rate, Rounding, whole }

// A dzud is the killing winter, when ice or deep snow keeps the animals from the grass.
pub type Winter = ordinary | dzud

// The share of a flock that a winter kills when it's fully fed, and when it gets no hay at all.
// `first_winter` is the further share of last spring's young that any winter takes.
pub data Losses is Json {
  ordinary_fed: Percent,
  ordinary_unfed: Percent,
  dzud_fed: Percent,
  dzud_unfed: Percent,
  first_winter: Percent,
}

pub type Kilograms = Int where it >= 0

pub data Haystack { stored: Kilograms, needed: Kilograms }

pub fn Haystack.eaten(self) -> Kilograms { min(@stored, @needed) }
pub fn Haystack.left(self) -> Kilograms { @stored - @eaten() }
pub fn Haystack.lacking(self) -> Kilograms { @needed - @eaten() }
pub fn Haystack.cover(self) -> Percent { cover(@stored, @needed) }

// How much of what's needed there is, rounded down, so that 100% means that nothing is lacking.
pub fn cover(available: Int, needed: Int) -> Percent {
  require available >= 0
  claim (result == 100) == (available >= needed)

  if available >= needed { 100 } else { available * 100 / needed }
}

// The rate lies between the fed figure and the unfed one, by how well fed the animals are.
pub fn Losses.rate(self, winter: Winter, fed: Percent) -> Rate {
  claim result <= whole

  (best, unfed) = match winter {
    :ordinary => (@ordinary_fed, @ordinary_unfed)
    :dzud => (@dzud_fed, @dzud_unfed)
  }

  // Figures that were entered the wrong way round mustn't make starving look like a good plan.
  worst = max(best, unfed)
  best * fed + worst * (100 - fed)
}

pub proof fn feed_never_raises_the_loss_rate(
  losses: Losses,
  winter: Winter,
  less: Percent,
  more: Percent,
) {
  claim if less <= more { losses.rate(winter, more) <= losses.rate(winter, less) }
}

// Returns the animals that die, at the ages that they were counted at last autumn.
pub fn deaths(
  flock: Flock,
  losses: Losses,
  winter: Winter,
  fed: Percent,
  edit rounding: Rounding,
) -> Flock {
  claim flock.includes(result)
  claim promises.dies_at_the_entered_rate(flock, result, losses, winter, fed)
  claim rounding.carry
    == old rounding.carry + promises.deaths_owed(flock, result, losses, winter, fed)

  rate = losses.rate(winter, fed)
  first_winter_rate = rate + (whole - rate) * losses.first_winter / 100

  // These are the promised rates, which are alike at every age from 1 on.
  prove rate == promises.loss_rate(losses, winter, fed, 1)
    and first_winter_rate == promises.loss_rate(losses, winter, fed, 0)

  females = deaths_of_sex(flock.females, rate, first_winter_rate, edit rounding)
  males = deaths_of_sex(flock.males, rate, first_winter_rate, edit rounding)
  Flock { females, males }
}

fn deaths_of_sex(
  cohorts: Cohorts,
  rate: Rate,
  first_winter_rate: Rate,
  edit rounding: Rounding,
) -> Cohorts {
  proved require rate <= whole and first_winter_rate <= whole
  claim every age in 0..age_count { result[age] <= cohorts[age] }
  claim every age in 0..age_count {
    exact = cohorts[age] * (if age == 0 { first_winter_rate } else { rate })
    (result[age] * whole - exact).abs() < whole
  }

  claim result.sum() * whole + rounding.carry
    == cohorts[0] * first_winter_rate + cohorts[1..].sum() * rate + old rounding.carry

  var dead: Cohorts = [0; age_count]
  for age in 0..age_count {
    dead[age] = rounding.count(cohorts[age], if age == 0 { first_winter_rate } else { rate })
  }

  dead
}
