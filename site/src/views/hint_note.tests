// These check just the words. When a note shows, and where, is in hints.tests.
import ../rules/wiring { diode, resistor, reversed_diode, wire }

expect report(:draw(reversed_diode(:b_tag))) == "Drew a diode from the tag to B"
expect report(:rub_out(wire(:cd))) == "Rubbed out the wire between C and D"
expect report(:swap(diode(:bc), wire(:bc))) == "Swapped the diode for a wire between B and C"
expect report(:swap(resistor(:ab, 6), diode(:ab))) == "Swapped the 6 kΩ for a diode from A to B"
