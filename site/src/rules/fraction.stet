// Exact fractions, so that no reading is ever rounded.

pub type Fraction { pub readonly top: Int, pub readonly bottom: Int }
  // It's in its lowest terms.
  claim @bottom > 0 and @top > Int.min_value() and @top.gcd(@bottom) == 1

pub fn Fraction.new(top: Int, bottom: Int) -> Fraction {
  require bottom > 0, top > Int.min_value()
  claim result.top * bottom == top * result.bottom
  claim result.top.abs() <= top.abs(), result.bottom <= bottom

  divisor = top.gcd(bottom)
  proof leaves_no_divisor(top, bottom, top / divisor, bottom / divisor)
  Fraction { top: top / divisor, bottom: bottom / divisor }
}

pub fn Fraction.is_whole(self) -> Bool { @bottom == 1 }

pub fn Fraction.text(self) -> Text {
  if @is_whole() { "{@top}" } else { "{@top}/{@bottom}" }
}

// This is for drawing, as of the meter's needle, and never for comparing.
pub fn Fraction.roughly(self) -> F64 { F64(@top) / F64(@bottom) }

pub spec fn Fraction.is_ratio(self, top: Int, bottom: Int) -> Bool {
  @top * bottom == top * @bottom
}

pub spec fn have_same_value(a: Fraction, b: Fraction) -> Bool {
  a.top * b.bottom == b.top * a.bottom
}

// A value has only one fraction in lowest terms, so `==` compares fractions by their values.
pub proof fn equal_values_are_equal(a: Fraction, b: Fraction) {
  about have_same_value
  claim (a == b) == have_same_value(a, b)

  if have_same_value(a, b) {
    common = common_measure(a.top, a.bottom, b.top, b.bottom)
    gcd_is_greatest(a.top, a.bottom, common.in_first, common.top, common.bottom)
    gcd_is_greatest(b.top, b.bottom, common.in_second, common.top, common.bottom)
  }
}

// A top and a bottom, and how many times they go into those of two fractions.
spec data Measure { top: Int, bottom: Int, in_first: Int, in_second: Int }

// Euclid's algorithm, on the equal fractions a/b and c/d.
spec fn common_measure(a: Int, b: Int, c: Int, d: Int) -> Measure {
  require b > 0, d > 0, a * d == c * b
  decreases b + d
  claim result.in_first > 0, result.in_second > 0
  claim a == result.in_first * result.top, b == result.in_first * result.bottom
  claim c == result.in_second * result.top, d == result.in_second * result.bottom

  if b == d {
    return Measure { top: a, bottom: b, in_first: 1, in_second: 1 }
  }

  if b > d {
    rest = common_measure(a - c, b - d, c, d)
    return Measure { ..rest, in_first: rest.in_first + rest.in_second }
  }

  rest = common_measure(a, b, c - a, d - b)
  Measure { ..rest, in_second: rest.in_first + rest.in_second }
}

// A divisor of what's left would make a greater one of the numbers that were divided.
proof fn leaves_no_divisor(top: Int, bottom: Int, new_top: Int, new_bottom: Int) {
  require bottom > 0, new_bottom > 0, top > Int.min_value(), new_top > Int.min_value()
  require top == top.gcd(bottom) * new_top, bottom == top.gcd(bottom) * new_bottom
  claim new_top.gcd(new_bottom) == 1

  left = new_top.gcd(new_bottom)
  gcd_is_greatest(top, bottom, top.gcd(bottom) * left, new_top / left, new_bottom / left)
}

proof fn gcd_is_greatest(a: Int, b: Int, divisor: Int, in_a: Int, in_b: Int) {
  require a > Int.min_value(), b > 0, divisor > 0, a == divisor * in_a, b == divisor * in_b
  claim divisor <= a.gcd(b)
}
