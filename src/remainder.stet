// What's left of a change in size when the ground has gained or lost whole repeats.
import ./geometry { max_extent }
import ./multiples { Step }

pub type Growth = Int where -max_extent < it < max_extent

pub spec fn is_even_remainder(remainder: Int, growth: Int, step: Step) -> Bool {
  remainder % 2 == 0 and (growth - remainder) % step == 0
}

// Any other is farther from zero, or else is as far and trims where this one adds.
pub spec fn is_nearest_remainder(remainder: Int, growth: Int, step: Step) -> Bool {
  is_even_remainder(remainder, growth, step)
    and remainder.abs() <= step
    and every other in -step..=step {
      if other != remainder and is_even_remainder(other, growth, step) {
        remainder.abs() < other.abs() or remainder == -other > 0
      }
    }
}

// The remainder is shared by two edges, so it has to be even. Returns the one that's nearest zero,
// and of two that tie, the one that adds knots.
pub fn even_remainder(growth: Growth, step: Step) -> Int? {
  claim if result is some(remainder) { is_nearest_remainder(remainder, growth, step) }
  claim (result is none) == (step % 2 == 0 and growth % 2 != 0)

  least = growth.floor_mod(step)
  added = if least % 2 == 0 { least } else { least + step }
  if added % 2 != 0 { return none }

  trimmed = added - if step % 2 == 0 { step } else { 2 * step }
  if added <= -trimmed { added } else { trimmed }
}

test even_remainder {
  10, 6  => -2
  -10, 6 => 2
  2, 4   => 2
  -2, 4  => 2
  1, 3   => -2
  4, 5   => 4
  7, 1   => 0
  3, 6   => none
}
