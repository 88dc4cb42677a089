// Sorts circuits into families by their readings alone, so that two from different families never
// behave alike.
import ./circuit { Circuit }
import ./fraction { Fraction }
import ./hookup { useful_hookups }
import ./judge { judge }
import ./laws
import ./solver { reading }

pub const family_count = 10

pub type Family = Int where 0 <= it < family_count

pub fn family_of(circuit: Circuit) -> Family {
  claim never panics

  checksum(readings_of(circuit)).floor_mod(family_count)
}

fn readings_of(circuit: Circuit) -> List<Fraction> {
  useful_hookups.map(hookup => reading(circuit, hookup))
}

pub proof fn alike_circuits_share_a_family(a: Circuit, b: Circuit) {
  claim if judge(a, b) == :accepted { family_of(a) == family_of(b) }

  prove if judge(a, b) == :accepted { readings_of(a) == readings_of(b) }
}

// Every tin needs a circuit in every family, and most multipliers leave Peppermints without one. A
// test checks that. Changing these numbers changes everyone's batches.
fn checksum(readings: [Fraction]) -> Int {
  proved require every it in readings { 0 <= it.top <= laws.modest and it.bottom <= laws.modest }

  var sum = 0
  for milliamps in readings {
    sum = (sum * 31 + milliamps.top + milliamps.bottom) % 1_000_003
  }

  sum
}
