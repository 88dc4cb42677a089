test "a fraction is written in its lowest terms" {
  expect Fraction(24, 14).text() == "12/7"
  expect Fraction(36, 9).text() == "4"
  expect Fraction(0, 5).text() == "0"
}

test "fractions are equal just when their values are" (a: u8, b: u8, c: u8, d: u8) {
  (first_bottom, second_bottom) = (Int(b) + 1, Int(d) + 1)
  have_same_value = Int(a) * second_bottom == Int(c) * first_bottom
  expect (Fraction(a, first_bottom) == Fraction(c, second_bottom)) == have_same_value
  expect Fraction(a, first_bottom) == Fraction(a * second_bottom, first_bottom * second_bottom)
}
