test "a reading tells what resistance the tin shows" {
  expect likeness_of(Fraction(60, 11)) == :resistor(Fraction(6, 5))
  expect likeness_of(Fraction(12, 1)) == :wire
  expect likeness_of(Fraction(0, 1)) == :no_path
}
