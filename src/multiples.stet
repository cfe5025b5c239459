// Where two repeats come round together.
import ./geometry { max_extent }

// The knots by which a line changes at a time. A repeat that turns takes two periods.
pub type Step = Int where 1 <= it <= 2 * max_extent

pub fn least_common_multiple(a: Step, b: Step) -> Int {
  claim result >= 1
  claim every n in -max_extent..=max_extent {
    (n % result == 0) == (n % a == 0 and n % b == 0)
  } by {
    if n % result == 0 {
      divides_in_turn(a, result, n)
    } else if n % a == 0 and n % b == 0 {
      divides_common_multiples(a, b, n.abs())
    }
  }

  a / a.gcd(b) * b
}

proof fn divides_common_multiples(a: Step, b: Step, n: Int) {
  require 1 <= n <= max_extent, n % a == 0, n % b == 0
  claim n % (a / a.gcd(b) * b) == 0

  // a * b divides both n * a and n * b, and so their greatest common divisor, which is n * factor.
  spec both = (n * a).gcd(n * b)
  divides_product(n, a)
  divides_product(n, b)
  spec factor = both / n

  // That factor divides a and b, and so a * b divides n times their greatest common divisor.
  scaling_keeps_division(factor, a, n)
  scaling_keeps_division(factor, b, n)
  spec common = a.gcd(b)
  divides_in_turn(a * b, both, common * n)

  // Divide both by that divisor.
  spec least = a / common * b
  scaling_keeps_division(least, n, common)
}

proof fn divides_product(divisor: Int, times: Int) {
  require divisor >= 1
  claim times * divisor % divisor == 0
}

proof fn divides_in_turn(small: Int, middle: Int, large: Int) {
  require small >= 1, middle >= 1, middle % small == 0, large % middle == 0
  claim large % small == 0
}

proof fn scaling_keeps_division(divisor: Int, number: Int, scale: Int) {
  require divisor >= 1, number >= 0, scale >= 1
  claim (number * scale % (divisor * scale) == 0) == (number % divisor == 0)
}

test least_common_multiple {
  4, 6                 => 12
  5, 1                 => 5
  1_999_999, 2_000_000 => 3_999_998_000_000
}
