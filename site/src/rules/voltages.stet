// Which voltages the laws settle. The solver gives every node one, even a node that's floating.
import ./circuit { Branch, Node }
import ./cuts { node_sets }
import ./fraction { Fraction }
import ./laws { Flow, Network, drop_across }
import ./physics { obeys_laws }
import ./proofs/elimination { Nodes }

// The volts above the black clip, or none if the node is floating. Any lawful flow will do.
pub fn voltage_at(network: Network, flow: Flow, node: Node) -> Fraction? {
  proved require obeys_laws(network, flow), flow.is_modest()

  (here, black) = (Int(node), Int(network.black))
  if node_sets.any(set => set[here] != set[black] and can_rise(set, network, flow)) { return none }
  Fraction(flow.volts[here] - flow.volts[black], flow.scale)
}

// Whether the laws would still hold if every node in the set were a little higher.
fn can_rise(set: Nodes, network: Network, flow: Flow) -> Bool {
  if set[Int(network.red)] != set[Int(network.black)] { return false }
  for index, branch in network.branches {
    if holds_down(set, branch, drop_across(branch, flow.volts), flow.currents[index]) {
      return false
    }
  }

  true
}

// Only an idle diode can have one end raised, and not if that would push it forward.
fn holds_down(set: Nodes, branch: Branch, drop: Int, current: Int) -> Bool {
  (raises_from, raises_to) = (set[Int(branch.from())], set[Int(branch.to())])
  if raises_from == raises_to { return false }
  branch.part != :diode or current != 0 or (raises_from and drop == 0)
}
