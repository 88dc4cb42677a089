// Kirchhoff's law for sets of nodes. The solver first balances each set that no link leaves, and
// then has the links balance each node. None of this runs.
import ../circuit { Branch, Node, node_count }
import ../cuts { Nodes }
import ../laws { Flow, Network }
import ../physics { is_balanced, leaving, obeys_battery, parts_follow_guess }
import ./elimination { out_of }

pub spec fn across(set: Nodes, from: Node, to: Node, current: Int) -> Int {
  out_of(set, Int(from), Int(to), current)
}

// The current that leaves a set by the first `count` branches.
pub spec fn crossing(set: Nodes, branches: [Branch], currents: [Int], count: Size) -> Int {
  require count <= branches.size, count <= currents.size

  if count == 0 { return 0 }
  last = count - 1
  crossing(set, branches, currents, last)
    + across(set, branches[last].from(), branches[last].to(), currents[last])
}

// None of the first `count` branches is a link that leaves the set.
pub spec fn holds_its_links(set: Nodes, branches: [Branch], is_link: [Bool], count: Size) -> Bool {
  require count <= branches.size, count <= is_link.size

  every i in 0..count {
    if is_link[i] { set[Int(branches[i].from())] == set[Int(branches[i].to())] }
  }
}

// What the battery brings to a set, less what the first `count` branches take away.
pub spec fn surplus(set: Nodes, network: Network, flow: Flow, count: Size) -> Int {
  require count <= network.branches.size, count <= flow.currents.size

  across(set, network.red, network.black, flow.meter)
    - crossing(set, network.branches, flow.currents, count)
}

// All is right except that the links have yet to be given their currents.
pub spec fn lacks_only_links(network: Network, is_link: [Bool], flow: Flow) -> Bool {
  size = network.branches.size
  obeys_battery(network, flow)
    and parts_follow_guess(network.branches, is_link, flow)
    and (every i in 0..size {
      if is_link[i] { flow.currents[i] == 0 }
    })
    and (every set: Nodes {
      if holds_its_links(set, network.branches, is_link, size) {
        surplus(set, network, flow, size) == 0
      }
    })
}

spec fn at_least(flow: Flow, volts: Int) -> Nodes {
  claim every node in 0..node_count { result[node] == (flow.volts[node] >= volts) }

  [a, b, c, d, tag] = flow.volts
  [a >= volts, b >= volts, c >= volts, d >= volts, tag >= volts]
}

// Current only runs downhill, and all that leaves the high ground has come through the meter.
pub proof fn currents_are_small(network: Network, is_link: [Bool], flow: Flow) {
  require lacks_only_links(network, is_link, flow)
  claim 0 <= flow.meter <= 12 * flow.scale
  claim every i in 0..flow.currents.size { -flow.meter <= flow.currents[i] <= flow.meter }

  leaves_the_high_ground(network, is_link, flow, network.red, network.black)
  prove every i in 0..flow.currents.size { -flow.meter <= flow.currents[i] <= flow.meter } by {
    leaves_the_high_ground(
      network,
      is_link,
      flow,
      network.branches[i].from(),
      network.branches[i].to(),
    )
  }
}

proof fn leaves_the_high_ground(network: Network, is_link: [Bool], flow: Flow, a: Node, b: Node) {
  require lacks_only_links(network, is_link, flow)

  spec high = at_least(flow, max(flow.volts[Int(a)], flow.volts[Int(b)]))
  spec supplied = across(high, network.red, network.black, flow.meter)
  claim supplied >= 0
  claim every i, branch in network.branches {
    across(high, branch.from(), branch.to(), flow.currents[i]) <= supplied
  }

  prove holds_its_links(high, network.branches, is_link, network.branches.size)
  all_cross_outward(high, network.branches, flow.currents, network.branches.size)
}

pub proof fn all_cross_outward(set: Nodes, branches: [Branch], currents: [Int], count: Size) {
  require count <= branches.size, count <= currents.size
  require every i in 0..count {
    across(set, branches[i].from(), branches[i].to(), currents[i]) >= 0
  }

  spec whole = crossing(set, branches, currents, count)
  claim whole >= 0,
    every i in 0..count {
      across(set, branches[i].from(), branches[i].to(), currents[i]) <= whole
    }

  if count > 0 { all_cross_outward(set, branches, currents, count - 1) }
}

pub proof fn crossing_is_bounded(
  set: Nodes,
  branches: [Branch],
  currents: [Int],
  count: Size,
  most: Int,
) {
  require count <= branches.size, count <= currents.size
  require every i in 0..count { -most <= currents[i] <= most }
  claim -count * most <= crossing(set, branches, currents, count) <= count * most

  if count > 0 {
    crossing_is_bounded(set, branches, currents, count - 1, most)
  }
}

proof fn crossing_is_linear(
  set: Nodes,
  branches: [Branch],
  sum: [Int],
  factor: Int,
  x: [Int],
  y: [Int],
  count: Size,
) {
  require count <= branches.size, count <= sum.size, count <= x.size, count <= y.size
  require every i in 0..count { sum[i] == factor * x[i] + y[i] }
  claim crossing(set, branches, sum, count)
    == factor * crossing(set, branches, x, count) + crossing(set, branches, y, count)

  if count > 0 {
    crossing_is_linear(set, branches, sum, factor, x, y, count - 1)
  }
}

spec fn only(node: Node) -> Nodes {
  claim every other: Node { result[Int(other)] == (other == node) }

  [node == :a, node == :b, node == :c, node == :d, node == :tag]
}

proof fn crossing_one_node(node: Node, branches: [Branch], currents: [Int], count: Size) {
  require count <= branches.size, count <= currents.size
  claim crossing(only(node), branches, currents, count) == leaving(node, branches, currents, count)

  if count > 0 { crossing_one_node(node, branches, currents, count - 1) }
}

// What the links would carry if they were equal resistors.
pub spec fn link_currents(branches: [Branch], is_link: [Bool], volts: [Int; node_count]) -> [Int] {
  opaque

  require is_link.size == branches.size
  claim result.size == branches.size
  claim every i in 0..branches.size {
    result[i]
      == (if is_link[i] {
        volts[Int(branches[i].from())] - volts[Int(branches[i].to())]
      } else {
        0
      })
  }

  range_list(0, branches.size).map(i => if is_link[i] {
    volts[Int(branches[i].from())] - volts[Int(branches[i].to())]
  } else {
    0
  })
}

// `flow` is `begun` on a scale that's finer by `factor`, with more current in each branch.
pub spec fn is_sum(flow: Flow, factor: Int, begun: Flow, added: [Int]) -> Bool {
  factor > 0
    and flow.scale == factor * begun.scale
    and flow.meter == factor * begun.meter
    and (every node in 0..node_count { flow.volts[node] == factor * begun.volts[node] })
    and flow.currents.size == begun.currents.size
    and added.size == begun.currents.size
    and (every i in 0..added.size { flow.currents[i] == factor * begun.currents[i] + added[i] })
}

pub proof fn links_balance_each_node(
  network: Network,
  flow: Flow,
  factor: Int,
  begun: Flow,
  added: [Int],
) {
  spec size = network.branches.size

  require is_sum(flow, factor, begun, added), added.size == size, obeys_battery(network, begun)
  require every set: Nodes {
    crossing(set, network.branches, added, size) == factor * surplus(set, network, begun, size)
  }

  claim is_balanced(network, flow)

  prove every set: Nodes { surplus(set, network, flow, size) == 0 } by {
    crossing_is_linear(set, network.branches, flow.currents, factor, begun.currents, added, size)
  }

  sets_balance_each_node(network, flow)
}

pub proof fn sets_balance_each_node(network: Network, flow: Flow) {
  spec size = network.branches.size

  require obeys_battery(network, flow), flow.currents.size == size
  require every set: Nodes { surplus(set, network, flow, size) == 0 }

  claim is_balanced(network, flow)

  prove every node: Node {
    leaving(node, network.branches, flow.currents, size)
      == physics.share(node, network.red, network.black, flow.meter)
  } by {
    crossing_one_node(node, network.branches, flow.currents, size)
  }
}

pub proof fn nodes_balance_each_set(network: Network, flow: Flow, set: Nodes) {
  require is_balanced(network, flow)
  claim surplus(set, network, flow, network.branches.size) == 0

  crossing_by_nodes(set, network.branches, flow.currents, network.branches.size)
}

proof fn crossing_by_nodes(set: Nodes, branches: [Branch], currents: [Int], count: Size) {
  require count <= branches.size, count <= currents.size
  claim crossing(set, branches, currents, count)
    == (if set[0] { leaving(:a, branches, currents, count) } else { 0 })
      + (if set[1] { leaving(:b, branches, currents, count) } else { 0 })
      + (if set[2] { leaving(:c, branches, currents, count) } else { 0 })
      + (if set[3] { leaving(:d, branches, currents, count) } else { 0 })
      + (if set[4] { leaving(:tag, branches, currents, count) } else { 0 })

  if count > 0 { crossing_by_nodes(set, branches, currents, count - 1) }
}

pub proof fn parts_still_follow(
  branches: [Branch],
  is_link: [Bool],
  flow: Flow,
  factor: Int,
  begun: Flow,
  added: [Int],
) {
  require is_sum(flow, factor, begun, added), parts_follow_guess(branches, is_link, begun)
  require every i in 0..branches.size { is_link[i] or added[i] == 0 }
  claim parts_follow_guess(branches, is_link, flow)
}
