// Finds what flows in a circuit. It guesses which diodes conduct, works out what would follow, and
// lets the laws decide whether the guess was right.
import ./circuit { Branch, Circuit, has_at_most_ten_parts, node_count }
import ./cuts { Nodes }
import ./fraction { Fraction }
import ./hookup { Hookup }
import ./laws {
  Flow, Heights, Network, battery_kilohms, battery_volts, drop_across, is_lawful, max_branches,
}
import ./nodal { Equations, Solution }
import ./physics {
  follows_guess, obeys_laws, runs_down, shorts_are_harmless, the_laws_allow_one_reading,
}
import ./proofs/building { carried, conducts_at_most, is_fed_at_most }
import ./proofs/currents as kirchhoff {
  crossing, holds_its_links, lacks_only_links, link_currents, surplus,
}
import ./proofs/elimination { fed, is_cut_off, is_fed_fairly, is_network }
import ./proofs/groups as grouping {
  are_right_voltages, follow_links, resisted, splits_no_group, spread,
}
import ./proofs/loops
import ./proofs/stage { Limits }

part proofs/guesses

// Every resistance divides this, which makes every conductance a whole number.
const common_kilohms = 6

// The battery acts like its own resistance, with this current fed in beside it. It's what a short
// would draw, scaled as the conductances are.
const battery_feed = battery_volts * common_kilohms / battery_kilohms

// These are for the proof that nothing overflows. A scale is a determinant of four nodes' rows.
const max_conductance = (max_branches + 1) * common_kilohms
const max_scale = common_kilohms * max_conductance.pow(4)
const max_volts = node_count * max_conductance.pow(2) * max_scale
const max_current = battery_volts * max_scale
const max_surplus = (max_branches + 1) * max_current

// The circuit's own branches come first, so a flow's first currents are theirs.
pub fn network_of(circuit: Circuit, hookup: Hookup) -> Network {
  claim result.branches == circuit.branches + hookup.leads()
  claim result.red == hookup.red, result.black == hookup.black
  claim never panics

  proof has_at_most_ten_parts(circuit)
  Network { branches: circuit.branches + hookup.leads(), red: hookup.red, black: hookup.black }
}

// What the meter shows, in milliamps.
pub fn reading(circuit: Circuit, hookup: Hookup) -> Fraction {
  claim every lawful: Flow {
    if obeys_laws(network_of(circuit, hookup), lawful) {
      result.top * lawful.scale == lawful.meter * result.bottom
    }
  }

  claim 0 <= result.top <= 12 * result.bottom
  claim result.top <= laws.modest, result.bottom <= laws.modest

  // Every circuit has a reading for every hookup.
  claim never panics
  claim terminates

  network = network_of(circuit, hookup)
  flow = solve(network)
  proof shorts_are_harmless(network, flow)
  prove every lawful: Flow {
    if obeys_laws(network, lawful) { flow.meter * lawful.scale == lawful.meter * flow.scale }
  } by {
    the_laws_allow_one_reading(network, flow, lawful)
  }

  Fraction(flow.meter, flow.scale)
}

pub fn solve(network: Network) -> Flow {
  claim obeys_laws(network, result), result.is_modest()
  claim physics.is_possible(network, result)
  claim never panics
  claim terminates

  spec right = right_guess(network, network.branches.size, 0)
  prove obeys_laws(network, flow_with(network, links_for(network.branches, right)))

  diode_count = network.branches.count(branch => branch.part == :diode)
  for guess in 0..1 << diode_count {
    invariant guess <= right

    flow = flow_with(network, links_for(network.branches, guess))
    if is_lawful(network, flow) { return flow }
  }

  panic("one guess about the diodes is always right")
}

// Says which branches are links, which have no resistance: the wires, and each diode whose bit is
// set in the guess.
fn links_for(branches: [Branch], guess: Int) -> List<Bool> {
  proved require branches.size <= max_branches
  claim never panics
  claim result.size == branches.size
  claim every i in 0..branches.size { result[i] == is_link_in(branches, guess, i) }

  var is_link = List<Bool>(), bits = guess
  for done, branch in branches {
    invariant is_link.size == done, bits == bits_left(branches, guess, done)

    is_link.push(branch.part == :wire or (branch.part == :diode and bits % 2 == 1))
    if branch.part == :diode { bits /= 2 }
  }

  is_link
}

fn flow_with(network: Network, is_link: [Bool]) -> Flow {
  proved require is_link.size == network.branches.size
  claim never panics
  claim follows_guess(network, is_link, result), result.is_modest()
  claim any heights: Heights { runs_down(heights, network.branches, result.currents) }

  Solution { scale, volts } = solve_by_groups(network, is_link)
  across_clips = volts[Int(network.red)] - volts[Int(network.black)]
  meter = (battery_volts * scale - across_clips) / battery_kilohms
  currents = network.branches.map(branch => {
    if branch.part is :resistor(kilohms) { drop_across(branch, volts) / kilohms } else { 0 }
  })

  var flow = Flow { scale, volts, currents, meter }
  proof grouping.ohms_law_does_the_rest(network, is_link, flow)
  add_link_currents(edit flow, network, is_link)
  flow
}

// Nodes that are linked have the same voltage, so each group of them is solved as one node.
fn solve_by_groups(network: Network, is_link: [Bool]) -> Solution {
  proved require is_link.size == network.branches.size
  claim never panics
  claim are_right_voltages(network, is_link, result)
  claim result.scale <= max_scale, every volts in result.volts { -max_volts <= volts <= max_volts }

  groups = linked_groups(network.branches, is_link)
  (red, black) = (groups[Int(network.red)], groups[Int(network.black)])
  var equations = Equations()
  equations.connect(red, black, common_kilohms / battery_kilohms)
  equations.feed(red, black, battery_feed)
  for done, branch in network.branches {
    invariant is_network(equations.rows, 1, 0),
      conducts_at_most(equations.rows, (done + 1) * common_kilohms)
    invariant every set: Nodes {
      fed(equations.rows, set) == elimination.out_of(set, red, black, battery_feed)
    }

    invariant every set: Nodes {
      every trial: [Int; node_count] {
        if splits_no_group(set, groups) {
          carried(equations.rows, trial, set) == resisted(set, network, spread(trial, groups), done)
        }
      }
    }

    :resistor(kilohms) = branch.part else continue
    (from, to) = (groups[Int(branch.from())], groups[Int(branch.to())])
    equations.connect(from, to, common_kilohms / kilohms)
  }

  // The scale is made finer, so that a voltage can be divided exactly by any resistance.
  prove every set: Nodes { is_fed_fairly(equations.rows, 0, set, max_conductance) }
  solved =
    equations.solve(proof_only(Limits { conductance: max_conductance, feed: max_conductance }))
  var volts = [0; node_count]
  for node, group in groups { volts[node] = solved.volts[group] * common_kilohms }
  prove volts == spread(solved.volts, groups)
  Solution { scale: solved.scale * common_kilohms, volts }
}

// For each node, the one that stands for its group.
pub type Groups = [Int; node_count]

pub fn linked_groups(branches: [Branch], is_link: [Bool]) -> Groups {
  proved require is_link.size == branches.size
  claim never panics
  claim follow_links(result, branches, is_link, branches.size)

  var groups = [0, 1, 2, 3, 4]
  for index, branch in branches {
    if not is_link[index] { continue }
    (from, to) = (groups[Int(branch.from())], groups[Int(branch.to())])
    for edit group in groups {
      if group == from { group = to }
    }
  }

  groups
}

// The links carry whatever the resistors don't. Voltages can't say how they share it, so it's
// shared as it would be among equal resistors.
fn add_link_currents(edit flow: Flow, network: Network, is_link: [Bool]) {
  spec begun = old flow
  proved require lacks_only_links(network, is_link, begun)
  proved require begun.scale <= max_scale,
    every volts in begun.volts { -max_volts <= volts <= max_volts }
  claim never panics
  claim follows_guess(network, is_link, flow), flow.is_modest()
  claim any heights: Heights { runs_down(heights, network.branches, flow.currents) }

  proof kirchhoff.currents_are_small(network, is_link, flow)
  proof if not is_link.has(true) { kirchhoff.sets_balance_each_node(network, flow) }

  if not is_link.has(true) { return }
  shares = share_among_links(flow, network, is_link)
  spec added = link_currents(network.branches, is_link, shares.volts)
  flow.scale *= shares.scale
  flow.meter *= shares.scale
  for edit volts in flow.volts { volts *= shares.scale }
  for index, branch in network.branches {
    flow.currents[index] *= shares.scale
    if is_link[index] { flow.currents[index] = drop_across(branch, shares.volts) }
  }

  proof kirchhoff.links_balance_each_node(network, flow, shares.scale, begun, added)
  proof kirchhoff.parts_still_follow(network.branches, is_link, flow, shares.scale, begun, added)
  proof loops.has_no_loop(network.branches, is_link, flow, shares.volts)
}

fn share_among_links(flow: Flow, network: Network, is_link: [Bool]) -> Solution {
  spec branches = network.branches
  proved require lacks_only_links(network, is_link, flow), flow.scale <= max_scale
  claim never panics
  claim 0 < result.scale <= 1 << 15, every volts in result.volts { -(1 << 56) <= volts <= 1 << 56 }
  claim every set: Nodes {
    crossing(set, branches, link_currents(branches, is_link, result.volts), branches.size)
      == result.scale * surplus(set, network, flow, branches.size)
  }

  proof kirchhoff.currents_are_small(network, is_link, flow)
  var equations = Equations()
  equations.feed(Int(network.red), Int(network.black), flow.meter)
  for index, branch in network.branches {
    invariant is_network(equations.rows, 1, 0), conducts_at_most(equations.rows, index)
    invariant is_fed_at_most(equations.rows, (index + 1) * max_current)
    invariant every set: Nodes {
      fed(equations.rows, set) == surplus(set, network, flow, index)
    }

    invariant every set: Nodes {
      if is_cut_off(equations.rows, 0, set) { holds_its_links(set, branches, is_link, index) }
    }

    invariant every set: Nodes {
      every trial: [Int; node_count] {
        carried(equations.rows, trial, set)
          == crossing(set, branches, link_currents(branches, is_link, trial), index)
      }
    }

    (from, to) = (Int(branch.from()), Int(branch.to()))
    if is_link[index] {
      equations.connect(from, to, 1)
    } else {
      equations.feed(to, from, flow.currents[index])
    }
  }

  prove every set: Nodes { is_fed_fairly(equations.rows, 0, set, max_surplus) } by {
    kirchhoff.crossing_is_bounded(set, branches, flow.currents, branches.size, max_current)
  }

  equations.solve(proof_only(Limits { conductance: max_branches, feed: max_surplus }))
}
