// The young that are born in spring.
import json { Json }
import ./flocks { BreedingAge, Flock, Heads, grown }
import ./rates { Rounding }
import ./winters { Winter }

// Twins can take it past 100.
pub type BirthRate = Int where 0 <= it <= 200, "Enter a whole number from 0 to 200."

// The rates are the young that are raised for each 100 mothers.
pub data Breeding is Json {
  age: BreedingAge,
  rate: BirthRate,
  rate_after_dzud: BirthRate,
  borrows_sire: Bool,
}

pub fn Breeding.rate_after(self, winter: Winter) -> BirthRate {
  match winter {
    :ordinary => @rate
    :dzud => @rate_after_dzud
  }
}

// Mating is in autumn, so a sire who dies in the winter has still left his young.
pub fn Breeding.has_sire(self, autumn: Flock) -> Bool {
  @borrows_sire or grown(autumn.males, @age) > 0
}

pub data Litter { daughters: Heads, sons: Heads }

pub fn Litter.heads(self) -> Heads { @daughters + @sons }

// What one spring's births hand on to the next. The sexes take turns, so that a cow with one calf
// a year has as many heifers as bulls.
pub data Births { rounding: Rounding = Rounding {}, is_daughter_next: Bool = true }

pub spec fn Births.daughters_ahead(self) -> Int {
  if @is_daughter_next { 0 } else { 1 }
}

pub fn Births.next(edit self, mothers: Heads, rate: BirthRate) -> Litter {
  // It's the family's rate, to within one animal.
  claim mothers * rate - 100 < result.heads() * 100 < mothers * rate + 100
  claim @rounding.carry
    == old @rounding.carry + (mothers * rate - (result.daughters + result.sons) * 100) * 100
  claim @daughters_ahead() == old @daughters_ahead() + result.daughters - result.sons

  born = @rounding.count(mothers, rate * 100)
  daughters = if @is_daughter_next { (born + 1) / 2 } else { born / 2 }
  if born % 2 == 1 { @is_daughter_next = not @is_daughter_next }
  Litter { daughters, sons: born - daughters }
}
