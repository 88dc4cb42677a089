// Random circuits for the tests of the working.
import random
import ./circuit { Branch, Circuit, Part, Place }
import ./hookup { Hookup, every_hookup }
import ./wiring { wired }

pub data Sample { circuit: Circuit, hookup: Hookup }

// Each mix makes something likely: bridges, shared currents, or points between idle diodes.
const mixes: List<List<Part?>> = [
  [:resistor(1), :resistor(2), :resistor(3), :resistor(6), none],
  [:resistor(1), :resistor(2), :resistor(2), :diode, none, none],
  [:resistor(1), :resistor(3), :resistor(6), :wire, :diode, :diode, none],
  [:resistor(2), :wire, :wire, :diode, :diode, none],
  [:resistor(3), :diode, :diode, none, none, none],
]

const hookups: List<Hookup> = every_hookup()

// Half have no spare leads, since those leave little of a circuit to work out.
pub fn samples(seed: Int, count: Size) -> List<Sample> {
  var rng = random.new(seed), found = List<Sample>()
  for _ in 0..count {
    mix = mixes[rng.below(mixes.size)]
    var branches = List<Branch>()
    for place in Place.all {
      part = mix[rng.below(mix.size)] else continue
      branches.push(Branch { place, part, is_reversed: rng.below(2) == 1 })
    }

    rng.shuffle(edit branches)
    hookup = hookups[rng.below(if rng.below(2) == 0 { 12 } else { hookups.size })]
    found.push(Sample { circuit: wired(branches), hookup })
  }

  found
}
