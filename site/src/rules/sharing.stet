// Which currents the laws settle. Wires, leads and diodes that are side by side can share a current
// in many ways, of which the solver finds just one.
//
// No current goes round a loop, so the nodes have an order that every current runs down. Given an
// order, each branch can carry a range of currents, and cuts tell whether those can be balanced.
import ./circuit { Branch, node_count }
import ./cuts { Nodes, node_sets }
import ./fraction { Fraction }
import ./laws { Flow, Heights, Network, drop_across }
import ./physics { drop, is_possible, obeys_laws, runs_down }
import ./proofs/currents as kirchhoff { across, crossing }
import ./proofs/loops

part proofs/balancing
part proofs/settling

// Every way to give the nodes the heights from 0 to 4.
const orders: List<Heights> = List
  .filled_by(node_count.pow(node_count), digits => {
    [digits % 5, digits / 5 % 5, digits / 25 % 5, digits / 125 % 5, digits / 625]
  })
  .filter(order => order.all(height => order.count(other => other == height) == 1))

// Currents along a branch, on the flow's scale.
data Range { least: Int, most: Int }

// A current is given just when it's the only one that the laws allow.
pub spec fn is_right_current(network: Network, index: Size, given: Fraction?) -> Bool {
  require index < network.branches.size

  if given is some(milliamps) {
    return every flow: Flow {
      if is_possible(network, flow) { milliamps.is_ratio(flow.currents[index], flow.scale) }
    }
  }

  any x: Flow {
    is_possible(network, x)
      and (any y: Flow {
        is_possible(network, y) and x.currents[index] * y.scale != y.currents[index] * x.scale
      })
  }
}

// The milliamps along a branch, from its `from()` to its `to()`, or none if it's shared. Any
// possible flow will do.
pub fn current_in(network: Network, flow: Flow, index: Size) -> Fraction? {
  proved require is_possible(network, flow), flow.is_modest(), index < network.branches.size
  claim is_right_current(network, index, result)
  claim if result is some(milliamps) { milliamps.is_ratio(flow.currents[index], flow.scale) }

  // Only a wire, a lead or a diode is ever shared, and there's no voltage across it.
  claim if result is none {
    network.branches[index].part is not :resistor(_) and drop(network.branches[index], flow) == 0
  }

  if orders.first_where(it => can_differ(network, flow, it, index)) is some(order) {
    proof differing_is_possible(network, flow, order, index)
    return none
  }

  milliamps = Fraction(flow.currents[index], flow.scale)
  prove every other: Flow {
    if is_possible(network, other) { milliamps.is_ratio(other.currents[index], other.scale) }
  } by {
    nothing_else_is_possible(network, flow, other, index)
  }

  milliamps
}

// Whether a branch could carry less than it does, or more, with every current running down the
// order.
fn can_differ(network: Network, flow: Flow, order: Heights, index: Size) -> Bool {
  proved require obeys_laws(network, flow), flow.is_modest(), index < network.branches.size
  claim result == has_room_to_differ(network, flow, order, index)

  current = flow.currents[index]
  var ranges =
    List.filled_by(flow.currents.size, i => range_for(network.branches[i], flow, order, i))
  Range { least, most } = ranges[index]
  ranges[index] = Range { least, most: min(most, current - 1) }
  prove ranges == trial(network, flow, order, index, is_more: false)
  if can_balance(network, flow.meter, ranges) { return true }
  ranges[index] = Range { least: max(least, current + 1), most }
  prove ranges == trial(network, flow, order, index, is_more: true)
  can_balance(network, flow.meter, ranges)
}

// What a branch could carry at the flow's voltages, if it ran down the order. With no loops, none
// carries more than the battery gives. The range may be empty.
fn range_for(branch: Branch, flow: Flow, order: Heights, index: Size) -> Range {
  proved require flow.is_modest(), index < flow.currents.size
  claim never panics

  lawful = match branch.part {
    :wire => Range { least: -flow.meter, most: flow.meter }
    :diode if drop_across(branch, flow.volts) == 0 => Range { least: 0, most: flow.meter }
    else => Range { least: flow.currents[index], most: flow.currents[index] }
  }

  (from, to) = (order[Int(branch.from())], order[Int(branch.to())])
  Range {
    least: if from < to { lawful.least } else { max(lawful.least, 0) },
    most: if from > to { lawful.most } else { min(lawful.most, 0) },
  }
}

// Hoffman's theorem: currents in these ranges can obey Kirchhoff's law just when every set of nodes
// can pass on all that the battery brings it.
fn can_balance(network: Network, meter: Int, ranges: [Range]) -> Bool {
  proved require ranges.size == network.branches.size
  claim result == is_roomy(network, meter, ranges)

  proof cuts.every_set_is_listed()
  ranges.all(range => range.least <= range.most) and node_sets.all(set => {
    brought = if set[Int(network.red)] { meter } else { 0 }
    taken = if set[Int(network.black)] { meter } else { 0 }
    brought - taken <= most_out_of(set, network.branches, ranges)
  })
}

fn most_out_of(set: Nodes, branches: [Branch], ranges: [Range]) -> Int {
  proved require ranges.size == branches.size
  claim result == capacity(set, branches, ranges, branches.size)

  var sum = 0
  for index, branch in branches {
    (has_from, has_to) = (set[Int(branch.from())], set[Int(branch.to())])
    if has_from and not has_to { sum += ranges[index].most }
    if has_to and not has_from { sum -= ranges[index].least }
  }

  sum
}
