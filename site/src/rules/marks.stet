// Which plans are marked as best, when they're compared by one figure.
import fields

// One plan's figure over ten years, of which more is better, and whether it overgrazes in them.
pub data Score { value: Int, overgrazes: Bool }
pub Score is fields.Fields

// `all` has every plan's score, including this one.
pub fn is_best(score: Score, all: [Score]) -> Bool {
  claim if score.overgrazes { not result }
  claim if all.has(score) and all.count(other => not other.overgrazes) < 2 { not result }

  // Of the plans that don't overgraze, it beats at least one, and none beats it.
  claim if not score.overgrazes {
    result
      == ((every other in all { other.overgrazes or other.value <= score.value })
        and (any other in all { not other.overgrazes and other.value < score.value }))
  }

  values = all.filter(other => not other.overgrazes).map(other => other.value)
  not score.overgrazes
    and values.all(value => value <= score.value)
    and values.any(value => value < score.value)
}
