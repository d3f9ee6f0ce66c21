// Arithmetic with no rounding. An operation gives none if its answer isn't a fraction, or is too
// long to keep.
import big { Integer }
import decimal

// This is about 300 digits. It keeps every fraction within a float's range, and 9 ^ 9 ^ 9 quick.
const most_bits = 1000

// It's in its lowest terms, with a positive denominator, so equal numbers are equal Fractions.
pub type Fraction { numerator: Integer, denominator: Integer }

fn ratio(top: Integer, bottom: Integer) -> Fraction? {
  if bottom.is_zero() { return none }
  common = Integer.from_sign_and_magnitude(bottom.negative, top.magnitude.gcd(bottom.magnitude))
  reduced = Fraction { numerator: quotient(top, common), denominator: quotient(bottom, common) }
  if reduced.bits() <= most_bits { reduced } else { none }
}

fn whole(numerator: Integer) -> Fraction? { ratio(numerator, Integer.from_int(1)) }

fn quotient(top: Integer, bottom: Integer) -> Integer {
  (top.div_rem_floor(bottom) else panic("a denominator has no factor of 0")).quotient
}

fn Fraction.bits(self) -> Int {
  max(@numerator.magnitude.bit_length(), @denominator.magnitude.bit_length())
}

// Reads a number such as "-12.5e3".
pub fn Fraction.read(text: Str) -> Fraction? {
  written = try decimal.split(text)
  digits = try Integer.parse_decimal(written.digits())
  scale = try (try whole(Integer.from_int(10))).raised(written.scale())
  (try whole(if written.is_negative { digits.neg() } else { digits })).times(scale)
}

pub fn Fraction.to_float(self) -> F64 {
  @numerator.divide_to_float(@denominator) else panic("a fraction is within a float's range")
}

pub fn Fraction.to_integer(self) -> Integer? {
  if @denominator.to_int() == 1 { @numerator } else { none }
}

pub fn Fraction.to_int(self) -> Int? { (try @to_integer()).to_int() }

pub fn Fraction.is_below(self, other: Fraction) -> Bool {
  @numerator.mul(other.denominator).compare(other.numerator.mul(@denominator)) < 0
}

pub fn Fraction.negated(self) -> Fraction { Fraction { ..self, numerator: @numerator.neg() } }

pub fn Fraction.abs(self) -> Fraction { Fraction { ..self, numerator: @numerator.abs() } }

pub fn Fraction.floor(self) -> Fraction {
  Fraction { numerator: quotient(@numerator, @denominator), denominator: Integer.from_int(1) }
}

pub fn Fraction.ceil(self) -> Fraction { @negated().floor().negated() }

pub fn Fraction.plus(self, other: Fraction) -> Fraction? {
  sum = @numerator.mul(other.denominator).add(other.numerator.mul(@denominator))
  ratio(sum, @denominator.mul(other.denominator))
}

pub fn Fraction.minus(self, other: Fraction) -> Fraction? { @plus(other.negated()) }

pub fn Fraction.times(self, other: Fraction) -> Fraction? {
  ratio(@numerator.mul(other.numerator), @denominator.mul(other.denominator))
}

pub fn Fraction.over(self, other: Fraction) -> Fraction? {
  ratio(@numerator.mul(other.denominator), @denominator.mul(other.numerator))
}

pub fn Fraction.floor_mod(self, divisor: Fraction) -> Fraction? {
  @minus(try (try @over(divisor)).floor().times(divisor))
}

pub fn Fraction.raised(self, exponent: Int) -> Fraction? {
  if not (-most_bits <= exponent <= most_bits) { return none }
  count = exponent.abs()
  if (@bits() - 1) * count > most_bits { return none }

  (top, bottom) = (@numerator.pow(count), @denominator.pow(count))
  if exponent < 0 { ratio(bottom, top) } else { ratio(top, bottom) }
}

pub fn Fraction.sqrt(self) -> Fraction? {
  (top, bottom) = (@numerator.magnitude.sqrt(), @denominator.magnitude.sqrt())
  root = try ratio(top.to_integer(), bottom.to_integer())
  if (try root.times(root)) == self { root } else { none }
}
