// Which plans are marked as best, when they're compared by one figure.
import fields

// What keeps a plan's ten years out of the marking.
pub data Faults { overgrazes: Bool = false, goes_without: Bool = false }

fn Faults.are_none(self) -> Bool {
  claim result == not (@overgrazes or @goes_without)

  self == Faults {}
}

// One plan's figure over ten years, of which more is better.
pub data Score { value: Int, faults: Faults }
pub Score is fields.Fields

// `all` has every plan's score, including this one.
pub fn is_best(score: Score, all: [Score]) -> Bool {
  claim if score.faults.overgrazes or score.faults.goes_without { not result }
  claim if all.has(score) and all.count(other => other.faults.are_none()) < 2 { not result }

  // Of the plans with no faults, it beats at least one, and none beats it.
  claim if score.faults.are_none() {
    result
      == ((every other in all { not other.faults.are_none() or other.value <= score.value })
        and (any other in all { other.faults.are_none() and other.value < score.value }))
  }

  values = all.filter(other => other.faults.are_none()).map(other => other.value)
  score.faults.are_none()
    and values.all(value => value <= score.value)
    and values.any(value => value < score.value)
}
