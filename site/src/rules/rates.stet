// Turns rates, such as 3% of 20 horses, into whole animals.
import ./flocks { Heads }

pub type Percent = Int where 0 <= it <= 100, "Enter a whole number from 0 to 100."

// Rates are kept in hundredths of a percent, so this is a rate of 100%.
pub const whole = 10_000
pub const half = whole / 2

pub type Rate = Int where it >= 0

// Rounding each year by itself would make a small herd immortal, since 2% of 20 is nearer to none
// than to one. So the part of an animal that's left over is carried into the next count. It starts
// at a half, which keeps the running total at the nearest whole number to the exact one.
pub data Rounding { carry: Int = half } where 0 <= carry < whole

pub fn Rounding.count(edit self, among: Heads, rate: Rate) -> Heads {
  claim result * whole + @carry == among * rate + old @carry
  claim if rate <= whole { result <= among }

  exact = among * rate + @carry
  @carry = exact % whole
  exact / whole
}

test "2% of 20 animals is two in five years" {
  var rounding = Rounding {}
  expect List.filled_by(5, _ => rounding.count(20, 200)) == [0, 1, 0, 1, 0]
}
