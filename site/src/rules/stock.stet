// The list of what might be inside a tin, and the circuits that it allows.
import random
import ./circuit { Branch, Circuit, Part, Place, places }
import ./family { Family, family_of }
import ./hookup { useful_hookups }
import ./judge { behave_alike, first_difference }
import ./proofs/alike { useful_hookups_stand_for_all }

// A tin holds exactly `count` of the listed parts.
pub data Stock { parts: List<Part>, count: Int, has_tag: Bool = false }

pub fn Stock.allows(self, circuit: Circuit) -> Bool {
  circuit.branches.size == @count and circuit.branches.all(branch => {
    used = circuit.branches.count(other => other.part == branch.part)
    used <= @parts.count(part => part == branch.part) and places(@has_tag).has(branch.place)
  })
}

// Every way to solder the parts in.
pub fn Stock.circuits(self) -> List<Circuit> {
  var found = List<Circuit>()
  complete(Circuit(), @count, @parts, places(@has_tag), edit found)
  found
}

// Places are filled in order, so that no circuit is found twice.
fn complete(begun: Circuit, missing: Int, parts: [Part], free: [Place], edit found: List<Circuit>) {
  if missing == 0 { return found.push(begun) }
  for index, part in parts {
    if parts[..index].has(part) { continue }
    other_parts = parts[..index] + parts[index + 1..]
    for position, place in free {
      for branch in ways_to_fit(part, place) {
        complete(
          (copy begun).adding(branch),
          missing - 1,
          other_parts,
          free[position + 1..],
          edit found,
        )
      }
    }
  }
}

fn ways_to_fit(part: Part, place: Place) -> List<Branch> {
  forward = Branch { place, part }
  if part == :diode { [forward, Branch { place, part, is_reversed: true }] } else { [forward] }
}

// Picks one of a family's circuits at random, from those in which the meter can detect every part.
pub fn Stock.solder(self, family: Family, seed: Int) -> Circuit {
  claim family_of(result) == family
  claim @circuits().has(result), shows_every_part(result)

  var circuits = @circuits(), rng = random.new(seed)
  rng.shuffle(edit circuits)
  circuits.first_where(circuit => family_of(circuit) == family and has_no_idle_part(circuit))
    else panic("every stock on the shelf has such a circuit in every family")
}

// Whichever part is taken out, some hookup reads differently.
pub spec fn shows_every_part(circuit: Circuit) -> Bool {
  every branch in circuit.branches { not behave_alike(circuit, circuit.without(branch.place)) }
}

pub fn has_no_idle_part(circuit: Circuit) -> Bool {
  claim result == shows_every_part(circuit)

  prove every place: Place {
    rest = circuit.without(place)
    behave_alike(circuit, rest) == (first_difference(circuit, rest, useful_hookups) is none)
  } by {
    useful_hookups_stand_for_all(circuit, circuit.without(place))
  }

  circuit.branches.all(branch => {
    first_difference(circuit, circuit.without(branch.place), useful_hookups) is not none
  })
}
