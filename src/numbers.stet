// Exact decimal numbers, so that 20.3 is a whole number of steps of 0.1.
part proofs/numbers

import big { Integer }
import decimal

// No UPnP number is larger than a double, or nearer to 0 without being 0.
type Exponent = Int where -400 <= it <= 400
const max_digits = 400

// The number `digits` × 10^`exponent`. `digits` doesn't end in 0, so equal numbers are `==`.
pub type Number { digits: Integer, exponent: Exponent }

pub Number is Equal

// Reads text such as "-12.50" or "1.2e3". Returns none if it isn't a number that any type can hold.
pub fn Number.read(text: Str) -> Number? {
  written = try decimal.split(text)
  (digits, exponent) = written.significant()
  if digits.is_empty() { return Number { digits: Integer.from_int(0), exponent: 0 } }

  magnitude = try big.Nat.parse_decimal(digits, max_digits)
  Number {
    digits: Integer.from_sign_and_magnitude(written.is_negative, magnitude),
    exponent: try Exponent.of(exponent),
  }
}

pub fn Number.sign(self) -> Int { @digits.sign() }

pub fn Number.places(self) -> Size { max(-@exponent, 0) }

pub fn Number.is_below(self, other: Number) -> Bool {
  claim result == (@exact() < other.exact())

  unit = min(@exponent, other.exponent)
  @in_units(unit).compare(other.in_units(unit)) < 0
}

// Whether a whole number of steps leads from `start` to this number.
pub fn Number.is_on_step(self, start: Number, step: Number) -> Bool {
  claim result == is_multiple(@exact() - start.exact(), step.exact())

  unit = min(@exponent, min(start.exponent, step.exponent))
  distance = @in_units(unit).sub(start.in_units(unit))
  division = distance.div_rem_floor(step.in_units(unit)) else return distance.is_zero()
  division.remainder.is_zero()
}

// Spells the last step from `start` that isn't above this number, and the one after it.
pub fn Number.steps_around(self, start: Number, step: Number) -> List<Text> {
  unit = min(@exponent, min(start.exponent, step.exponent))
  (here, size) = (@in_units(unit), step.in_units(unit))
  division = here.sub(start.in_units(unit)).div_rem_floor(size) else return [start.text()]
  below = here.sub(division.remainder)
  [below, below.add(size)].map(digits => "{digits}e{unit}")
}

// Counts the number in units of 10^`unit`.
fn Number.in_units(self, unit: Exponent) -> Integer {
  require unit <= @exponent
  claim result.value() * big.power(10, unit + 400) == @exact()

  if unit == @exponent { return @digits }
  proof big.exponents_add(10, @exponent - unit, unit + 400)
  @digits.mul(Integer.from_int(10).pow(@exponent - unit))
}

// Equal numbers have the same text, which has no exponent and no needless zeros.
pub fn Number.text(self) -> Text {
  sign = if @digits.negative { "-" } else { "" }
  digits = @digits.magnitude.decimal()
  if @exponent >= 0 { return "{sign}{digits}{"0".repeat(@exponent)}" }

  padded = digits.pad_start(@places() + 1, '0')
  "{sign}{padded.first_bytes(padded.size - @places())}.{padded.last_bytes(@places())}"
}
