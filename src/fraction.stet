// Exact fractions of any size. A long train's ratio soon outgrows an Int.
import big { Integer }

pub type Positive = Int where it >= 1

// One that's shown is in lowest terms so that it reads well, but no comparison relies on that.
pub type Fraction { pub readonly numerator: Integer, pub readonly denominator: Integer }
  claim @denominator.value() > 0

pub spec fn Fraction.top(self) -> Int { @numerator.value() }
pub spec fn Fraction.bottom(self) -> Int { @denominator.value() }

pub fn Fraction.whole(number: Int) -> Fraction {
  claim result.top() == number and result.bottom() == 1

  Fraction { numerator: Integer.from_int(number), denominator: Integer.from_int(1) }
}

fn divide_exactly(number: Integer, divisor: Integer) -> Integer {
  claim result.value() * divisor.value() == number.value()

  division = number.div_rem_truncated(divisor) else panic("the divisor isn't zero")
  if not division.remainder.is_zero() { panic("a common divisor leaves no remainder") }
  division.quotient
}

fn lowest_terms(numerator: Integer, denominator: Integer) -> Fraction {
  proved require denominator.value() > 0
  claim result.top() * denominator.value() == numerator.value() * result.bottom()

  common = numerator.magnitude.gcd(denominator.magnitude).to_integer().abs()
  Fraction {
    numerator: divide_exactly(numerator, common),
    denominator: divide_exactly(denominator, common),
  }
}

// Returns this fraction × `times` / `over`.
pub fn Fraction.scaled(self, times: Int, over: Positive) -> Fraction {
  claim result.top() * (@bottom() * over) == (@top() * times) * result.bottom()

  lowest_terms(@numerator.mul_int(times), @denominator.mul_int(over))
}

// A decimal is stored as a whole number of units, so 1.25 with three places is 1250 / 10³.
pub fn Fraction.times_decimal<D: Decimal>(self, number: D) -> Fraction {
  @scaled(number.units, (10).pow(D.places))
}

pub fn Fraction.over_decimal<D: Decimal>(self, number: D) -> Fraction {
  require number.units > 0

  @scaled((10).pow(D.places), number.units)
}

fn product(factors: [Positive]) -> Integer {
  claim result.value() > 0

  var total = Integer.from_int(1)
  for factor in factors { total = total.mul_int(factor) }
  total
}

// This and `times` don't reduce their answers, which would take most of a search's time.
pub fn Fraction.of_products(above: [Positive], below: [Positive]) -> Fraction {
  Fraction { numerator: product(above), denominator: product(below) }
}

pub fn Fraction.times(self, other: Fraction) -> Fraction {
  claim result.top() == @top() * other.top() and result.bottom() == @bottom() * other.bottom()

  Fraction {
    numerator: @numerator.mul(other.numerator),
    denominator: @denominator.mul(other.denominator),
  }
}

// Returns -1, 0 or 1, as this fraction is less than, equal to or greater than the other.
pub fn Fraction.compare(self, other: Fraction) -> Int {
  claim result == (@top() * other.bottom() - other.top() * @bottom()).sign()

  @numerator.mul(other.denominator).compare(other.numerator.mul(@denominator))
}

pub fn Fraction.equals(self, other: Fraction) -> Bool {
  claim result == (@top() * other.bottom() == other.top() * @bottom())

  @compare(other) == 0
}

// Returns 1 divided by this fraction, or none if it's zero.
pub fn Fraction.inverse(self) -> Fraction? {
  claim (result is none) == (@top() == 0)
  claim if result is some(inverse) { inverse.top() * @top() == inverse.bottom() * @bottom() }

  if @numerator.is_zero() { return none }
  numerator = if @is_negative() { @denominator.neg() } else { @denominator }
  Fraction { numerator, denominator: @numerator.abs() }
}

pub fn Fraction.abs(self) -> Fraction {
  claim result.top() == max(@top(), -@top()) and result.bottom() == @bottom()

  Fraction { ..self, numerator: @numerator.abs() }
}

pub fn Fraction.plus(self, number: Int) -> Fraction {
  claim result.top() == @top() + number * @bottom() and result.bottom() == @bottom()

  Fraction { ..self, numerator: @numerator.add(@denominator.mul_int(number)) }
}

pub fn Fraction.is_negative(self) -> Bool {
  claim result == (@top() < 0)

  @numerator.sign() < 0
}

// Returns "-3/2", or "4" for a whole number.
pub fn Fraction.text(self) -> Text {
  if @denominator == Integer.from_int(1) { return @numerator.decimal() }
  "{@numerator.decimal()}/{@denominator.decimal()}"
}

// Returns the fraction with at most three decimal places. It starts with "≈" if it was rounded.
pub fn Fraction.decimal_text(self) -> Text {
  exact = @numerator.abs().mul_int(1000)
  thousandths = exact.div_rounded(@denominator, :half_up) else panic("a denominator isn't zero")
  digits = thousandths.decimal().pad_start(4, '0')
  whole = digits.first_bytes(digits.size - 3)
  sign = if @is_negative() { "-" } else { "" }
  if thousandths.mul(@denominator) != exact { return "≈{sign}{whole}.{digits.last_bytes(3)}" }

  var places: Text = digits.last_bytes(3)
  while places.ends_with("0") { _ = places.pop() }
  if places.is_empty() { "{sign}{whole}" } else { "{sign}{whole}.{places}" }
}
