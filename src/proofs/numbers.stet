// Defines the terms that the claims in numbers.stet use.
part of numbers

// The number as a count of the finest unit, 10^-400.
pub spec fn Number.exact(self) -> Int { @digits.value() * big.power(10, @exponent + 400) }

pub spec fn is_multiple(distance: Int, step: Int) -> Bool {
  if step == 0 { distance == 0 } else { distance % step == 0 }
}
