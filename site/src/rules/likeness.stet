// What a reading says of the tin, from the red clip to the black.
import ./fraction { Fraction }
import ./laws { battery_kilohms, battery_volts }

pub type Likeness = no_path | wire | resistor(kilohms: Fraction)

// The one part, if any, that would give this reading.
pub fn likeness_of(milliamps: Fraction) -> Likeness {
  if milliamps.top <= 0 { return :no_path }
  kilohms =
    Fraction(battery_volts * milliamps.bottom - battery_kilohms * milliamps.top, milliamps.top)
  if kilohms.top == 0 { :wire } else { :resistor(kilohms) }
}
