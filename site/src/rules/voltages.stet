// Which voltages the laws settle. The solver gives every node one, even a node that's floating.
import ./circuit { Branch, Node }
import ./cuts { Nodes, node_sets }
import ./fraction { Fraction }
import ./laws { Flow, Network, drop_across }
import ./physics { drop, is_possible, obeys_laws }

part proofs/floating

// A voltage is given just when it's the only one that the laws allow.
pub spec fn is_right_voltage(network: Network, node: Node, given: Fraction?) -> Bool {
  if given is some(volts) {
    return every flow: Flow {
      if is_possible(network, flow) { volts.is_ratio(above_black(network, flow, node), flow.scale) }
    }
  }

  any x: Flow {
    is_possible(network, x)
      and (any y: Flow {
        is_possible(network, y)
          and above_black(network, x, node) * y.scale != above_black(network, y, node) * x.scale
      })
  }
}

pub spec fn above_black(network: Network, flow: Flow, node: Node) -> Int {
  flow.volts[Int(node)] - flow.volts[Int(network.black)]
}

// The volts above the black clip, or none if the node is floating. Any possible flow will do.
pub fn voltage_at(network: Network, flow: Flow, node: Node) -> Fraction? {
  proved require is_possible(network, flow), flow.is_modest()
  claim is_right_voltage(network, node, result)
  claim never panics

  (here, black) = (Int(node), Int(network.black))
  if node_sets.first_where(it => it[here] != it[black] and can_rise(it, network, flow))
      is some(set) {
    proof raising_is_possible(network, flow, set, node)
    return none
  }

  volts = Fraction(flow.volts[here] - flow.volts[black], flow.scale)
  proof cuts.every_set_is_listed()
  prove every other: Flow {
    if is_possible(network, other) {
      volts.is_ratio(above_black(network, other, node), other.scale)
    }
  } by {
    nothing_else_is_possible(network, flow, other, node)
  }

  volts
}

// Whether the laws would still hold if every node in the set were a little higher.
fn can_rise(set: Nodes, network: Network, flow: Flow) -> Bool {
  proved require flow.is_modest(), flow.currents.size == network.branches.size
  claim result == is_loose(set, network, flow)
  claim never panics

  if set[Int(network.red)] != set[Int(network.black)] { return false }
  for index, branch in network.branches {
    if holds_down(set, branch, drop_across(branch, flow.volts), flow.currents[index]) {
      return false
    }
  }

  true
}

// Only an idle diode can have one end raised, and not if that would push it forward.
fn holds_down(set: Nodes, branch: Branch, drop: Int, current: Int) -> Bool {
  (raises_from, raises_to) = (set[Int(branch.from())], set[Int(branch.to())])
  if raises_from == raises_to { return false }
  branch.part != :diode or current != 0 or (raises_from and drop == 0)
}
