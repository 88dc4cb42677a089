// Short ways to write a circuit out by hand.
import ./circuit { Branch, Circuit, Kilohms, Place }

pub fn wired(branches: [Branch]) -> Circuit {
  var circuit = Circuit()
  for branch in branches { circuit = circuit.adding(branch) }
  circuit
}

pub fn wire(place: Place) -> Branch { Branch { place, part: :wire } }
pub fn diode(place: Place) -> Branch { Branch { place, part: :diode } }
pub fn reversed_diode(place: Place) -> Branch { Branch { place, part: :diode, is_reversed: true } }

pub fn resistor(place: Place, kilohms: Kilohms) -> Branch {
  Branch { place, part: :resistor(kilohms) }
}
