// The laws that the idealized parts obey. They say what a right answer is, and not how to find it.
import ./circuit { Branch, Node, Part, node_count }
import ./physics

pub const battery_volts = 12

// This is the battery's built-in limit, which holds even a dead short to 12 mA.
pub const battery_kilohms = 1

// That's a part in each of the ten places, and two spare leads.
pub const max_branches = 12

// Everything that's connected: the tin's parts, the spare leads, and the battery's two clips.
pub data Network { branches: List<Branch>, red: Node, black: Node }
  where branches.size <= max_branches

// The volts at each node, and the milliamps in each branch and in the meter. They're fractions,
// which all have `scale` as their denominator.
pub data Flow { scale: Int, volts: [Int; node_count], currents: List<Int>, meter: Int }

// A height for each node. If every current runs from a higher node to a lower, none is in a loop.
pub type Heights = [Int; node_count]

// Numbers up to this can be checked with no risk of overflow.
pub const modest = 1 << 58

pub spec fn Flow.is_modest(self) -> Bool {
  @scale <= modest
    and -modest <= @meter <= modest
    and (every volts in @volts { -modest <= volts <= modest })
    and (every current in @currents { -modest <= current <= modest })
}

pub fn drop_across(branch: Branch, volts: [Int; node_count]) -> Int {
  volts[Int(branch.from())] - volts[Int(branch.to())]
}

fn allows(part: Part, drop: Int, current: Int) -> Bool {
  match part {
    :wire => drop == 0
    :resistor(kilohms) => drop == kilohms * current
    :diode => (drop == 0 and current >= 0) or (drop < 0 and current == 0)
  }
}

// How much a current from one node to another takes away from `node`.
fn taken_from(node: Node, from: Node, to: Node, current: Int) -> Int {
  (if node == from { current } else { 0 }) - (if node == to { current } else { 0 })
}

// The current that leaves a node by the branches.
fn outflow(node: Node, branches: [Branch], currents: [Int]) -> Int {
  proved require branches.size == currents.size <= max_branches
  proved require every current in currents { -modest <= current <= modest }
  claim never panics
  claim result == physics.leaving(node, branches, currents, branches.size)

  var sum = 0
  for index, branch in branches {
    invariant -index * modest <= sum <= index * modest

    sum += taken_from(node, branch.from(), branch.to(), currents[index])
  }

  sum
}

pub fn is_lawful(network: Network, flow: Flow) -> Bool {
  proved require flow.is_modest()
  claim never panics
  claim result == physics.obeys_laws(network, flow)

  flow.scale > 0
    and flow.currents.size == network.branches.size
    and battery_allows(network, flow)
    and parts_allow(network.branches, flow)
    and Node.all.all(node => is_balanced(network, flow, node))
}

fn battery_allows(network: Network, flow: Flow) -> Bool {
  across_clips = flow.volts[Int(network.red)] - flow.volts[Int(network.black)]
  across_clips == battery_volts * flow.scale - battery_kilohms * flow.meter
}

fn parts_allow(branches: [Branch], flow: Flow) -> Bool {
  for index, branch in branches {
    drop = drop_across(branch, flow.volts)
    if not allows(branch.part, drop, flow.currents[index]) { return false }
  }

  true
}

// Kirchhoff's law: what the battery brings to a node, the branches carry away.
fn is_balanced(network: Network, flow: Flow, node: Node) -> Bool {
  proved require flow.is_modest(), flow.currents.size == network.branches.size

  supplied = taken_from(node, network.red, network.black, flow.meter)
  outflow(node, network.branches, flow.currents) == supplied
}
