// The laws as mathematics, in numbers of any size, and what follows from them for every circuit
// and hookup. None of this runs.
import ./circuit { Branch, Node, Part, node_count }
import ./laws { Flow, Heights, Network }

pub spec fn obeys_laws(network: Network, flow: Flow) -> Bool {
  is_balanced(network, flow) and parts_obey(network.branches, flow, network.branches.size)
}

// The laws hold, and no current goes round a loop without passing through the battery. There's no
// such loop just when the nodes can be given heights that every current runs down.
pub spec fn is_possible(network: Network, flow: Flow) -> Bool {
  obeys_laws(network, flow)
    and (any heights: Heights { runs_down(heights, network.branches, flow.currents) })
}

pub spec fn runs_down(heights: Heights, branches: [Branch], currents: [Int]) -> Bool {
  currents.size == branches.size
    and (every i in 0..branches.size {
      (from, to) = (heights[Int(branches[i].from())], heights[Int(branches[i].to())])
      (currents[i] <= 0 or from > to) and (currents[i] >= 0 or from < to)
    })
}

// The battery's law and Kirchhoff's.
pub spec fn is_balanced(network: Network, flow: Flow) -> Bool {
  (branches, red, black) = (network.branches, network.red, network.black)
  obeys_battery(network, flow)
    and flow.currents.size == branches.size
    and (every node: Node {
      leaving(node, branches, flow.currents, branches.size) == share(node, red, black, flow.meter)
    })
}

pub spec fn obeys_battery(network: Network, flow: Flow) -> Bool {
  flow.scale > 0
    and flow.volts[Int(network.red)] - flow.volts[Int(network.black)]
      == 12 * flow.scale - flow.meter
}

pub spec fn parts_obey(branches: [Branch], flow: Flow, count: Size) -> Bool {
  require count <= branches.size, count <= flow.currents.size

  every i in 0..count {
    part_obeys(branches[i].part, drop(branches[i], flow), flow.currents[i])
  }
}

pub spec fn part_obeys(part: Part, volts: Int, current: Int) -> Bool {
  match part {
    :wire => volts == 0
    :resistor(kilohms) => volts == kilohms * current
    :diode => volts <= 0 and current >= 0 and (volts == 0 or current == 0)
  }
}

pub spec fn drop(branch: Branch, flow: Flow) -> Int {
  flow.volts[Int(branch.from())] - flow.volts[Int(branch.to())]
}

// The current that leaves a node by the first `count` branches.
pub spec fn leaving(node: Node, branches: [Branch], currents: [Int], count: Size) -> Int {
  require count <= branches.size, count <= currents.size

  if count == 0 { return 0 }
  last = count - 1
  leaving(node, branches, currents, last)
    + share(node, branches[last].from(), branches[last].to(), currents[last])
}

pub spec fn share(node: Node, from: Node, to: Node, current: Int) -> Int {
  (if node == from { current } else { 0 }) - (if node == to { current } else { 0 })
}

// The laws as they'd be if each link were a wire, and every other diode a gap.
pub spec fn follows_guess(network: Network, is_link: [Bool], flow: Flow) -> Bool {
  is_balanced(network, flow) and parts_follow_guess(network.branches, is_link, flow)
}

pub spec fn parts_follow_guess(branches: [Branch], is_link: [Bool], flow: Flow) -> Bool {
  is_link.size == branches.size
    and flow.currents.size == branches.size
    and (every i in 0..branches.size {
      part_follows(branches[i].part, is_link[i], drop(branches[i], flow), flow.currents[i])
    })
}

pub spec fn part_follows(part: Part, is_link: Bool, volts: Int, current: Int) -> Bool {
  if is_link { return volts == 0 }
  if part is :resistor(kilohms) { volts == kilohms * current } else { current == 0 }
}

// Diodes can leave some voltages and currents undecided, but never the meter's. So whichever
// lawful flow the solver finds, it has the one true reading.
pub proof fn the_laws_allow_one_reading(network: Network, x: Flow, y: Flow) {
  require obeys_laws(network, x), obeys_laws(network, y)
  claim x.meter * y.scale == y.meter * x.scale

  one_battery_powers_both(network, x, y)
  lawful_flows_read_alike(network.branches, x, y)
}

// Nor a resistor's current. And a diode that conducts in one flow has no voltage in the other.
pub proof fn lawful_flows_agree(network: Network, x: Flow, y: Flow) {
  spec branches = network.branches

  require obeys_laws(network, x), obeys_laws(network, y)

  claim every i in 0..branches.size { agree_on(branches[i], x, y, i) }

  one_battery_powers_both(network, x, y)
  prove every i in 0..branches.size { absorbed(branches, x, y, i) >= 0 } by {
    lawful_part_absorbs(branches, x, y, i)
  }

  the_difference_has_no_power(branches, x, y)
  prove every i in 0..branches.size { agree_on(branches[i], x, y, i) } by {
    part_agrees(branches, x, y, i)
  }
}

pub spec fn agree_on(branch: Branch, x: Flow, y: Flow, i: Size) -> Bool {
  require i < x.currents.size, i < y.currents.size

  if branch.part == :diode {
    (drop(branch, x) == 0 or y.currents[i] == 0) and (drop(branch, y) == 0 or x.currents[i] == 0)
  } else {
    drop(branch, x) * y.scale == drop(branch, y) * x.scale
      and (branch.part == :wire or x.currents[i] * y.scale == y.currents[i] * x.scale)
  }
}

proof fn part_agrees(branches: [Branch], x: Flow, y: Flow, i: Size) {
  require i < branches.size, i < x.currents.size, i < y.currents.size, x.scale > 0, y.scale > 0
  require part_obeys(branches[i].part, drop(branches[i], x), x.currents[i])
  require part_obeys(branches[i].part, drop(branches[i], y), y.currents[i])
  require absorbed(branches, x, y, i) == 0
  claim agree_on(branches[i], x, y, i)

  gap = y.scale * x.currents[i] - x.scale * y.currents[i]
  if branches[i].part is :resistor(kilohms) {
    prove y.scale * drop(branches[i], x) - x.scale * drop(branches[i], y) == kilohms * gap
    prove kilohms * gap * gap == 0
    prove gap == 0
  }
}

// In x a diode is a gap, and in y it's a wire. They can't both be wrong about it.
pub proof fn a_diode_has_a_right_state(network: Network, x: Flow, y: Flow, diode: Size) {
  spec branches = network.branches

  require is_balanced(network, x), is_balanced(network, y), diode < branches.size
  require every i in 0..branches.size { i == diode or absorbed(branches, x, y, i) >= 0 }
  require x.currents[diode] == 0, drop(branches[diode], y) == 0

  claim drop(branches[diode], x) <= 0 or y.currents[diode] >= 0

  if drop(branches[diode], x) > 0 and y.currents[diode] < 0 {
    prove absorbed(branches, x, y, diode) > 0
    one_battery_powers_both(network, x, y)
    the_difference_has_no_power(branches, x, y)
  }
}

// Whatever is hooked up, the meter shows from 0 to 12 mA.
pub proof fn shorts_are_harmless(network: Network, flow: Flow) {
  require obeys_laws(network, flow)
  claim 0 <= flow.meter <= 12 * flow.scale

  // The clips bring (12 − meter) × meter, and the branches can only take power in.
  tellegen(network, flow, flow)
}

// The power that the first `count` branches would take, with x's voltages and y's currents.
pub spec fn power(branches: [Branch], x: Flow, y: Flow, count: Size) -> Int {
  require count <= branches.size, count <= y.currents.size

  if count == 0 { return 0 }
  last = count - 1
  power(branches, x, y, last) + drop(branches[last], x) * y.currents[last]
}

// Tellegen's theorem: the branches take just the power that the clips bring.
pub proof fn tellegen(network: Network, x: Flow, y: Flow) {
  require is_balanced(network, y)

  spec across_clips = x.volts[Int(network.red)] - x.volts[Int(network.black)]
  claim power(network.branches, x, y, network.branches.size) == across_clips * y.meter

  power_by_nodes(network.branches, x, y, network.branches.size)
}

proof fn power_by_nodes(branches: [Branch], x: Flow, y: Flow, count: Size) {
  require count <= branches.size, count <= y.currents.size
  claim power(branches, x, y, count)
    == x.volts[0] * leaving(:a, branches, y.currents, count)
      + x.volts[1] * leaving(:b, branches, y.currents, count)
      + x.volts[2] * leaving(:c, branches, y.currents, count)
      + x.volts[3] * leaving(:d, branches, y.currents, count)
      + x.volts[4] * leaving(:tag, branches, y.currents, count)

  if count > 0 {
    last = count - 1
    branch_by_nodes(branches[last].from(), branches[last].to(), x, y.currents[last])
    power_by_nodes(branches, x, y, last)
  }
}

proof fn branch_by_nodes(from: Node, to: Node, x: Flow, current: Int) {
  claim (x.volts[Int(from)] - x.volts[Int(to)]) * current
    == x.volts[0] * share(:a, from, to, current)
      + x.volts[1] * share(:b, from, to, current)
      + x.volts[2] * share(:c, from, to, current)
      + x.volts[3] * share(:d, from, to, current)
      + x.volts[4] * share(:tag, from, to, current)
}

// With either flow's voltages and either's currents, the branches take what the battery gives.
pub spec fn have_one_battery(branches: [Branch], x: Flow, y: Flow) -> Bool {
  is_powered(branches, x, x)
    and is_powered(branches, x, y)
    and is_powered(branches, y, x)
    and is_powered(branches, y, y)
}

pub spec fn is_powered(branches: [Branch], x: Flow, y: Flow) -> Bool {
  y.scale > 0
    and branches.size <= y.currents.size
    and power(branches, x, y, branches.size) == (12 * x.scale - x.meter) * y.meter
}

proof fn one_battery_powers_both(network: Network, x: Flow, y: Flow) {
  require is_balanced(network, x), is_balanced(network, y)
  claim have_one_battery(network.branches, x, y)

  // Tellegen's theorem applies to each of the four pairings.
  tellegen(network, x, x)
  tellegen(network, x, y)
  tellegen(network, y, x)
  tellegen(network, y, y)
}

// The power that one branch takes in the difference of two flows, once they're on the same scale.
pub spec fn absorbed(branches: [Branch], x: Flow, y: Flow, i: Size) -> Int {
  require i < branches.size, i < x.currents.size, i < y.currents.size

  (y.scale * drop(branches[i], x) - x.scale * drop(branches[i], y))
    * (y.scale * x.currents[i] - x.scale * y.currents[i])
}

pub proof fn lawful_flows_read_alike(branches: [Branch], x: Flow, y: Flow) {
  require have_one_battery(branches, x, y)
  require parts_obey(branches, x, branches.size), parts_obey(branches, y, branches.size)
  claim x.meter * y.scale == y.meter * x.scale

  prove every i in 0..branches.size { absorbed(branches, x, y, i) >= 0 } by {
    lawful_part_absorbs(branches, x, y, i)
  }

  the_difference_has_no_power(branches, x, y)
}

proof fn the_difference_has_no_power(branches: [Branch], x: Flow, y: Flow) {
  require have_one_battery(branches, x, y)
  require every i in 0..branches.size { absorbed(branches, x, y, i) >= 0 }
  claim x.meter * y.scale == y.meter * x.scale
  claim every i in 0..branches.size { absorbed(branches, x, y, i) == 0 }

  branches_absorb(branches, x, y, branches.size)

  // In the difference of the flows the 12 V cancels out, and leaves nothing to supply any power.
  gap = y.scale * x.meter - x.scale * y.meter
  prove all_absorbed(branches, x, y, branches.size) == -gap * gap
}

// The sum of `absorbed` over the first `count` branches, multiplied out.
spec fn all_absorbed(branches: [Branch], x: Flow, y: Flow, count: Size) -> Int {
  require count <= branches.size, count <= x.currents.size, count <= y.currents.size

  (p, q) = (y.scale, x.scale)
  p * p * power(branches, x, x, count)
    + q * q * power(branches, y, y, count)
    - p * q * (power(branches, x, y, count) + power(branches, y, x, count))
}

proof fn branches_absorb(branches: [Branch], x: Flow, y: Flow, count: Size) {
  require count <= branches.size, count <= x.currents.size, count <= y.currents.size
  require every i in 0..count { absorbed(branches, x, y, i) >= 0 }

  spec whole = all_absorbed(branches, x, y, count)
  claim whole >= 0, every i in 0..count { absorbed(branches, x, y, i) <= whole }

  if count > 0 {
    last = count - 1
    prove whole == all_absorbed(branches, x, y, last) + absorbed(branches, x, y, last)
    branches_absorb(branches, x, y, last)
  }
}

// A part gives out no power in the difference of two flows that it allows.
pub proof fn lawful_part_absorbs(branches: [Branch], x: Flow, y: Flow, i: Size) {
  require i < branches.size, i < x.currents.size, i < y.currents.size, x.scale > 0, y.scale > 0
  require part_obeys(branches[i].part, drop(branches[i], x), x.currents[i])
  require part_obeys(branches[i].part, drop(branches[i], y), y.currents[i])
  claim absorbed(branches, x, y, i) >= 0

  if branches[i].part != :diode {
    guessed_part_absorbs(branches, x, y, i, branches[i].part == :wire)
  }
}

// Nor does one that's a wire in both, or a gap in both.
pub proof fn guessed_part_absorbs(branches: [Branch], x: Flow, y: Flow, i: Size, is_link: Bool) {
  require i < branches.size, i < x.currents.size, i < y.currents.size
  require part_follows(branches[i].part, is_link, drop(branches[i], x), x.currents[i])
  require part_follows(branches[i].part, is_link, drop(branches[i], y), y.currents[i])
  claim absorbed(branches, x, y, i) >= 0

  current = y.scale * x.currents[i] - x.scale * y.currents[i]
  prove current * current >= 0
}
