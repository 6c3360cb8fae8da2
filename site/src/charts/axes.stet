// A chart's vertical scale.

// It runs from `low` to `high`, which are whole steps, and always includes zero.
pub data Axis { low: Int, high: Int, step: Int } where low <= 0 and low < high and step >= 1

// The smallest scale with round steps that holds all the values. No step is finer than `finest`.
pub fn axis_for(values: [Int], finest: Int) -> Axis {
  require finest >= 1
  claim every value in values { result.low <= value <= result.high }

  least = min(0, values.min() else 0)
  most = max(1, values.max() else 0)
  step = round_step((most - least).ceil_div(5 * finest)) * finest
  Axis { low: least.floor_div(step) * step, high: most.ceil_div(step) * step, step }
}

// The first of 1, 2, 5, 10, 20, 50 and so on that's large enough.
fn round_step(at_least: Int) -> Int {
  claim result >= 1

  var power = 1
  while power * 5 < at_least { power *= 10 }
  if power >= at_least { power } else if power * 2 >= at_least { power * 2 } else { power * 5 }
}

pub fn Axis.ticks(self) -> List<Int> {
  List.filled_by((@high - @low) / @step + 1, index => @low + index * @step)
}

// How far up the chart a value is, as a percentage.
pub fn Axis.height_of(self, value: Int) -> F64 { F64(value - @low) * 100.0 / F64(@high - @low) }

expect axis_for([604, 120], 1).ticks() == [0, 200, 400, 600, 800]
expect axis_for([-9_000, 38_000], 1000).ticks() == [-10_000, 0, 10_000, 20_000, 30_000, 40_000]
expect axis_for([], 1000).ticks() == [0, 1000]
expect axis_for([-10, 30], 1).height_of(20) == 75.0
