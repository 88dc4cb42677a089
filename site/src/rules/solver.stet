// Finds what flows in a circuit. It guesses which diodes conduct, works out what would follow, and
// lets the laws decide whether the guess was right.
import ./circuit { Branch, Circuit, node_count }
import ./fraction { Fraction }
import ./hookup { Hookup }
import ./laws { Flow, Network, battery_kilohms, battery_volts, drop_across, is_lawful }
import ./nodal { Equations, Solution }
import ./physics { obeys_laws, shorts_are_harmless, the_laws_allow_one_reading }

// Every resistance divides this, which makes every conductance a whole number.
const common_kilohms = 6

// The circuit's own branches come first, so a flow's first currents are theirs.
pub fn network_of(circuit: Circuit, hookup: Hookup) -> Network {
  Network { branches: circuit.branches + hookup.leads(), red: hookup.red, black: hookup.black }
}

// What the meter shows, in milliamps.
pub fn reading(circuit: Circuit, hookup: Hookup) -> Fraction {
  claim every lawful: Flow {
    if obeys_laws(network_of(circuit, hookup), lawful) {
      result.top * lawful.scale == lawful.meter * result.bottom
    }
  }

  claim 0 <= result.top <= 12 * result.bottom

  network = network_of(circuit, hookup)
  flow = solve(network)
  proof shorts_are_harmless(network, flow)
  prove every lawful: Flow {
    if obeys_laws(network, lawful) { flow.meter * lawful.scale == lawful.meter * flow.scale }
  } by {
    the_laws_allow_one_reading(network, flow, lawful)
  }

  Fraction(flow.meter, flow.scale)
}

// The kilohms of the one resistor that would give this reading, or none if no current flows.
pub fn apparent_kilohms(milliamps: Fraction) -> Fraction? {
  if milliamps.top <= 0 { return none }
  Fraction(battery_volts * milliamps.bottom - battery_kilohms * milliamps.top, milliamps.top)
}

pub fn solve(network: Network) -> Flow {
  claim obeys_laws(network, result)

  diode_count = network.branches.count(branch => branch.part == :diode)
  for guess in 0..1 << diode_count {
    flow = flow_with(network, links_for(network.branches, guess))
    if is_lawful(network, flow) { return flow }
  }

  panic("one guess about the diodes is always right")
}

// Says which branches are links, which have no resistance: the wires, and each diode whose bit is
// set in the guess.
fn links_for(branches: [Branch], guess: Int) -> List<Bool> {
  var is_link = List<Bool>(), bits = guess
  for branch in branches {
    is_link.push(branch.part == :wire or (branch.part == :diode and bits % 2 == 1))
    if branch.part == :diode { bits /= 2 }
  }

  is_link
}

fn flow_with(network: Network, is_link: [Bool]) -> Flow {
  Solution { scale, volts } = voltages(network, is_link)
  across_clips = volts[Int(network.red)] - volts[Int(network.black)]
  meter = (battery_volts * scale - across_clips) / battery_kilohms
  currents = network.branches.map(branch => {
    if branch.part is :resistor(kilohms) { drop_across(branch, volts) / kilohms } else { 0 }
  })

  var flow = Flow { scale, volts, currents, meter }
  add_link_currents(edit flow, network, is_link)
  flow
}

// Nodes that are linked have the same voltage, so each group of them is solved as one node.
fn voltages(network: Network, is_link: [Bool]) -> Solution {
  groups = linked_groups(network.branches, is_link)
  (red, black) = (groups[Int(network.red)], groups[Int(network.black)])
  var equations = Equations()
  equations.connect(red, black, common_kilohms / battery_kilohms)
  equations.feed(red, black, battery_volts * common_kilohms / battery_kilohms)
  for branch in network.branches {
    :resistor(kilohms) = branch.part else continue
    (from, to) = (groups[Int(branch.from())], groups[Int(branch.to())])
    equations.connect(from, to, common_kilohms / kilohms)
  }

  // The scale is made finer, so that a voltage can be divided exactly by any resistance.
  solved = equations.solve()
  var volts = [0; node_count]
  for node, group in groups { volts[node] = solved.volts[group] * common_kilohms }
  Solution { scale: solved.scale * common_kilohms, volts }
}

fn linked_groups(branches: [Branch], is_link: [Bool]) -> [Int; node_count] {
  var groups = [0, 1, 2, 3, 4]
  for index, branch in branches {
    if not is_link[index] { continue }
    (from, to) = (groups[Int(branch.from())], groups[Int(branch.to())])
    for edit group in groups {
      if group == from { group = to }
    }
  }

  groups
}

// The links carry whatever the resistors don't. Voltages can't say how they share it, so it's
// shared as it would be among equal resistors.
fn add_link_currents(edit flow: Flow, network: Network, is_link: [Bool]) {
  if not is_link.has(true) { return }
  var equations = Equations()
  equations.feed(Int(network.red), Int(network.black), flow.meter)
  for index, branch in network.branches {
    (from, to) = (Int(branch.from()), Int(branch.to()))
    if is_link[index] {
      equations.connect(from, to, 1)
    } else {
      equations.feed(to, from, flow.currents[index])
    }
  }

  shares = equations.solve()
  flow.scale *= shares.scale
  flow.meter *= shares.scale
  for edit volts in flow.volts { volts *= shares.scale }
  for index, branch in network.branches {
    flow.currents[index] *= shares.scale
    if is_link[index] { flow.currents[index] = drop_across(branch, shares.volts) }
  }
}
