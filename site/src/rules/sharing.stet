// Which currents the laws settle. Wires, leads and diodes that are side by side can share a current
// in many ways, of which the solver finds just one.
//
// No current goes round a loop, so the nodes have an order that every current runs down. Given an
// order, each branch can carry a range of currents, and cuts tell whether those can be balanced.
import ./circuit { Branch, node_count }
import ./cuts { node_sets }
import ./fraction { Fraction }
import ./laws { Flow, Network, drop_across }
import ./physics { obeys_laws }
import ./proofs/elimination { Nodes }

// Each node's height in the order.
type Order = [Int; node_count]

const orders: List<Order> = List
  .filled_by(node_count.pow(node_count), digits => {
    [digits % 5, digits / 5 % 5, digits / 25 % 5, digits / 125 % 5, digits / 625]
  })
  .filter(order => order.all(height => order.count(other => other == height) == 1))

// Currents along a branch, on the flow's scale.
data Range { least: Int, most: Int }

// The milliamps along a branch, from its `from()` to its `to()`, or none if it's shared.
pub fn current_in(network: Network, flow: Flow, index: Size) -> Fraction? {
  proved require obeys_laws(network, flow), flow.is_modest(), index < network.branches.size

  current = flow.currents[index]
  for order in orders {
    ranges = ranges_for(network, flow, order)
    range = ranges[index]
    less = Range { ..range, most: min(range.most, current - 1) }
    more = Range { ..range, least: max(range.least, current + 1) }
    for other in [less, more] {
      var trial = copy ranges
      trial[index] = other
      if can_balance(network, flow.meter, trial) { return none }
    }
  }

  Fraction(current, flow.scale)
}

// What each branch could carry at the flow's voltages, if every current ran down the order. With no
// loops, none carries more than the battery gives. A range may be empty.
fn ranges_for(network: Network, flow: Flow, order: Order) -> List<Range> {
  List.filled_by(network.branches.size, index => {
    (branch, current) = (network.branches[index], flow.currents[index])
    lawful = match branch.part {
      :wire => Range { least: -flow.meter, most: flow.meter }
      :diode if drop_across(branch, flow.volts) == 0 => Range { least: 0, most: flow.meter }
      else => Range { least: current, most: current }
    }

    if order[Int(branch.from())] > order[Int(branch.to())] {
      Range { ..lawful, least: max(lawful.least, 0) }
    } else {
      Range { ..lawful, most: min(lawful.most, 0) }
    }
  })
}

// Hoffman's theorem: currents in these ranges can obey Kirchhoff's law just when every set of nodes
// can pass on all that the battery brings it.
fn can_balance(network: Network, meter: Int, ranges: [Range]) -> Bool {
  ranges.all(range => range.least <= range.most) and node_sets.all(set => {
    brought = if set[Int(network.red)] { meter } else { 0 }
    taken = if set[Int(network.black)] { meter } else { 0 }
    brought - taken <= most_out_of(set, network.branches, ranges)
  })
}

fn most_out_of(set: Nodes, branches: [Branch], ranges: [Range]) -> Int {
  var sum = 0
  for index, branch in branches {
    (has_from, has_to) = (set[Int(branch.from())], set[Int(branch.to())])
    if has_from and not has_to { sum += ranges[index].most }
    if has_to and not has_from { sum -= ranges[index].least }
  }

  sum
}
