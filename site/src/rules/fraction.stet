// Exact fractions, so that no reading is ever rounded.

pub type Fraction { pub readonly top: Int, pub readonly bottom: Int }
  claim @bottom > 0

// The result is in its lowest terms, so `==` compares fractions by their values.
pub fn Fraction.new(top: Int, bottom: Int) -> Fraction {
  require bottom > 0, top > Int.min_value()
  claim result.top * bottom == top * result.bottom

  divisor = top.gcd(bottom)
  Fraction { top: top / divisor, bottom: bottom / divisor }
}

pub fn Fraction.is_whole(self) -> Bool { @bottom == 1 }

pub fn Fraction.text(self) -> Text {
  if @is_whole() { "{@top}" } else { "{@top}/{@bottom}" }
}

// This is for drawing, as of the meter's needle, and never for comparing.
pub fn Fraction.roughly(self) -> F64 { F64(@top) / F64(@bottom) }
