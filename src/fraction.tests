fn of(numerator: Int, denominator: Positive) -> Fraction {
  Fraction.whole(1).scaled(numerator, denominator)
}

test "a fraction is written in lowest terms" {
  expect of(-20, 40).text() == "-1/2"
  expect of(60, 20).text() == "3"
  expect of(0, 7).text() == "0"
  expect of(-17, 43).scaled(-43, 51).text() == "1/3"
}

test "no factor is common to its two numbers" (numerator: i16, extra: u16) {
  fraction = of(numerator, Int(extra) + 1)
  expect fraction.numerator.magnitude.gcd(fraction.denominator.magnitude).decimal() == "1"
}

test "it stays exact beyond 64 bits" {
  var fraction = Fraction.whole(1)
  for _ in 0..25 { fraction = fraction.scaled(-1, 10) }
  expect fraction.text() == "-1/1" + "0".repeat(25)
  expect not fraction.equals(Fraction.whole(0))
}

test "an inverse keeps the sign, and zero has none" {
  expect of(-2, 3).inverse()?.text() == "-3/2"
  expect of(1, 3).inverse()?.text() == "3"
  expect of(0, 3).inverse() is none
}

test "a decimal says when it was rounded" {
  expect of(500, 1).decimal_text() == "500"
  expect of(-5, 2).decimal_text() == "-2.5"
  expect of(1, 8).decimal_text() == "0.125"
  expect of(0, 1).decimal_text() == "0"
  expect of(-2000, 3).decimal_text() == "≈-666.667"
  expect of(1, 2000).decimal_text() == "≈0.001"
  expect of(1, 3000).decimal_text() == "≈0.000"
}

type Hundredths = Decimal(2)

test "a fraction is multiplied or divided by a decimal exactly" {
  expect Fraction.whole(3).times_decimal(Hundredths(-1.25)).text() == "-15/4"
  expect Fraction.whole(3).over_decimal(Hundredths(1.25)).text() == "12/5"
}
