// The laws as mathematics, in numbers of any size, and what follows from them for every circuit
// and hookup. None of this runs.
import ./circuit { Branch, Node, Part }
import ./laws { Flow, Network }

pub spec fn obeys_laws(network: Network, flow: Flow) -> Bool {
  is_balanced(network, flow) and parts_obey(network.branches, flow, network.branches.size)
}

// The battery's law and Kirchhoff's.
pub spec fn is_balanced(network: Network, flow: Flow) -> Bool {
  (branches, red, black) = (network.branches, network.red, network.black)
  obeys_battery(network, flow)
    and flow.currents.size == branches.size
    and (every node: Node {
      leaving(node, branches, flow.currents, branches.size) == share(node, red, black, flow.meter)
    })
}

pub spec fn obeys_battery(network: Network, flow: Flow) -> Bool {
  flow.scale > 0
    and flow.volts[Int(network.red)] - flow.volts[Int(network.black)]
      == 12 * flow.scale - flow.meter
}

pub spec fn parts_obey(branches: [Branch], flow: Flow, count: Size) -> Bool {
  require count <= branches.size, count <= flow.currents.size

  every i in 0..count {
    part_obeys(branches[i].part, drop(branches[i], flow), flow.currents[i])
  }
}

pub spec fn part_obeys(part: Part, volts: Int, current: Int) -> Bool {
  match part {
    :wire => volts == 0
    :resistor(kilohms) => volts == kilohms * current
    :diode => volts <= 0 and current >= 0 and (volts == 0 or current == 0)
  }
}

pub spec fn drop(branch: Branch, flow: Flow) -> Int {
  flow.volts[Int(branch.from())] - flow.volts[Int(branch.to())]
}

// The current that leaves a node by the first `count` branches.
pub spec fn leaving(node: Node, branches: [Branch], currents: [Int], count: Size) -> Int {
  require count <= branches.size, count <= currents.size

  if count == 0 { return 0 }
  last = count - 1
  leaving(node, branches, currents, last)
    + share(node, branches[last].from(), branches[last].to(), currents[last])
}

pub spec fn share(node: Node, from: Node, to: Node, current: Int) -> Int {
  (if node == from { current } else { 0 }) - (if node == to { current } else { 0 })
}

// The laws as they'd be if each link were a wire, and every other diode a gap.
pub spec fn follows_guess(network: Network, is_link: [Bool], flow: Flow) -> Bool {
  is_balanced(network, flow) and parts_follow_guess(network.branches, is_link, flow)
}

pub spec fn parts_follow_guess(branches: [Branch], is_link: [Bool], flow: Flow) -> Bool {
  is_link.size == branches.size
    and flow.currents.size == branches.size
    and (every i in 0..branches.size {
      part_follows(branches[i].part, is_link[i], drop(branches[i], flow), flow.currents[i])
    })
}

pub spec fn part_follows(part: Part, is_link: Bool, volts: Int, current: Int) -> Bool {
  if is_link { return volts == 0 }
  if part is :resistor(kilohms) { volts == kilohms * current } else { current == 0 }
}

// Diodes can leave some voltages and currents undecided, but never the meter's. So whichever
// lawful flow the solver finds, it has the one true reading.
pub proof fn the_laws_allow_one_reading(network: Network, x: Flow, y: Flow) {
  require obeys_laws(network, x), obeys_laws(network, y)
  claim x.meter * y.scale == y.meter * x.scale

  tellegen(network, x, x)
  tellegen(network, x, y)
  tellegen(network, y, x)
  tellegen(network, y, y)
  branches_absorb(network, x, y, y.scale, x.scale, network.branches.size)

  // In the difference of the flows the 12 V cancels out, and leaves nothing to supply any power.
  gap = y.scale * x.meter - x.scale * y.meter
  prove gap * gap <= 0
}

// Whatever is hooked up, the meter shows from 0 to 12 mA.
pub proof fn shorts_are_harmless(network: Network, flow: Flow) {
  require obeys_laws(network, flow)
  claim 0 <= flow.meter <= 12 * flow.scale

  // The clips bring (12 − meter) × meter, and the branches can only take power in.
  tellegen(network, flow, flow)
  branches_absorb(network, flow, flow, 1, 0, network.branches.size)
}

// The power that the first `count` branches would take, with x's voltages and y's currents.
spec fn power(branches: [Branch], x: Flow, y: Flow, count: Size) -> Int {
  require count <= branches.size, count <= y.currents.size

  if count == 0 { return 0 }
  last = count - 1
  power(branches, x, y, last) + drop(branches[last], x) * y.currents[last]
}

// Tellegen's theorem: the branches take just the power that the clips bring.
proof fn tellegen(network: Network, x: Flow, y: Flow) {
  require obeys_laws(network, y)

  spec across_clips = x.volts[Int(network.red)] - x.volts[Int(network.black)]
  claim power(network.branches, x, y, network.branches.size) == across_clips * y.meter

  power_by_nodes(network.branches, x, y, network.branches.size)
}

proof fn power_by_nodes(branches: [Branch], x: Flow, y: Flow, count: Size) {
  require count <= branches.size, count <= y.currents.size
  claim power(branches, x, y, count)
    == x.volts[0] * leaving(:a, branches, y.currents, count)
      + x.volts[1] * leaving(:b, branches, y.currents, count)
      + x.volts[2] * leaving(:c, branches, y.currents, count)
      + x.volts[3] * leaving(:d, branches, y.currents, count)
      + x.volts[4] * leaving(:tag, branches, y.currents, count)

  if count > 0 {
    last = count - 1
    branch_by_nodes(branches[last].from(), branches[last].to(), x, y.currents[last])
    power_by_nodes(branches, x, y, last)
  }
}

proof fn branch_by_nodes(from: Node, to: Node, x: Flow, current: Int) {
  claim (x.volts[Int(from)] - x.volts[Int(to)]) * current
    == x.volts[0] * share(:a, from, to, current)
      + x.volts[1] * share(:b, from, to, current)
      + x.volts[2] * share(:c, from, to, current)
      + x.volts[3] * share(:d, from, to, current)
      + x.volts[4] * share(:tag, from, to, current)
}

// The branches give out no power in the flow p·x − q·y. That product is multiplied out here.
proof fn branches_absorb(network: Network, x: Flow, y: Flow, p: Int, q: Int, count: Size) {
  require obeys_laws(network, x), obeys_laws(network, y)
  require p >= 0, q >= 0, count <= network.branches.size

  spec branches = network.branches
  claim p * p * power(branches, x, x, count) + q * q * power(branches, y, y, count)
    >= p * q * (power(branches, x, y, count) + power(branches, y, x, count))

  if count > 0 {
    last = count - 1
    branch = network.branches[last]
    (u, v) = (drop(branch, x), drop(branch, y))
    part_absorbs(branch.part, u, x.currents[last], v, y.currents[last], p, q)
    branches_absorb(network, x, y, p, q, last)
  }
}

// The same for one part, which allows the current i at u volts, and j at v volts.
proof fn part_absorbs(part: Part, u: Int, i: Int, v: Int, j: Int, p: Int, q: Int) {
  require part_obeys(part, u, i), part_obeys(part, v, j), p >= 0, q >= 0
  claim p * p * (u * i) + q * q * (v * j) >= p * q * (u * j + v * i)

  if part is :resistor(kilohms) { prove (p * i - q * j) * (p * i - q * j) >= 0 }
}
