// Solving each group of linked nodes as one gives a flow that lacks only the links' currents. None
// of this runs.
import ../circuit { Branch, node_count }
import ../cuts { Nodes }
import ../laws { Flow, Network }
import ../nodal { Solution }
import ../physics
import ../solver { Groups }
import ./currents { across, holds_its_links, lacks_only_links }

pub spec fn are_nodes(groups: Groups) -> Bool {
  every node in 0..node_count { 0 <= groups[node] < node_count }
}

pub spec fn splits_no_group(set: Nodes, groups: Groups) -> Bool {
  require are_nodes(groups)

  every node in 0..node_count { set[groups[node]] == set[node] }
}

// Nodes are in one group just when the links among the first `count` branches join them.
pub spec fn follow_links(groups: Groups, branches: [Branch], is_link: [Bool], count: Size) -> Bool {
  require count <= branches.size, count <= is_link.size

  are_nodes(groups)
    and (every i in 0..count {
      if is_link[i] {
        groups[Int(branches[i].from())] == groups[Int(branches[i].to())]
      }
    })
    and (every set: Nodes {
      if holds_its_links(set, branches, is_link, count) { splits_no_group(set, groups) }
    })
}

pub spec fn by_ohms_law(branch: Branch, volts: [Int]) -> Int {
  require volts.size == node_count

  :resistor(kilohms) = branch.part else return 0
  (volts[Int(branch.from())] - volts[Int(branch.to())]) / kilohms
}

// The current that leaves a set by the resistors among the first `count` branches, and by the
// battery's own.
pub spec fn resisted(set: Nodes, network: Network, volts: [Int], count: Size) -> Int {
  require volts.size == node_count, count <= network.branches.size

  (red, black) = (network.red, network.black)
  if count == 0 {
    return across(set, red, black, volts[Int(red)] - volts[Int(black)])
  }

  branch = network.branches[count - 1]
  resisted(set, network, volts, count - 1)
    + across(set, branch.from(), branch.to(), by_ohms_law(branch, volts))
}

// Gives each node its group's voltage, on a scale that's six times as fine.
pub spec fn spread(volts: [Int; node_count], groups: Groups) -> [Int] {
  opaque

  require are_nodes(groups)
  claim result.size == node_count,
    every node in 0..node_count { result[node] == 6 * volts[groups[node]] }

  groups.map(group => 6 * volts[group])
}

pub spec fn are_right_voltages(network: Network, is_link: [Bool], solution: Solution) -> Bool {
  Solution { scale, volts } = solution
  size = network.branches.size
  scale > 0
    and is_link.size == size
    and (every node in 0..node_count { volts[node] % 6 == 0 })
    and (every i, branch in network.branches {
      if is_link[i] { volts[Int(branch.from())] == volts[Int(branch.to())] }
    })
    and (every set: Nodes {
      if holds_its_links(set, network.branches, is_link, size) {
        resisted(set, network, volts, size) == across(set, network.red, network.black, 12 * scale)
      }
    })
}

pub proof fn ohms_law_does_the_rest(network: Network, is_link: [Bool], flow: Flow) {
  spec size = network.branches.size

  require are_right_voltages(network, is_link, Solution { scale: flow.scale, volts: flow.volts })
  require physics.obeys_battery(network, flow), flow.currents.size == size
  require every i in 0..size {
    flow.currents[i] == by_ohms_law(network.branches[i], flow.volts)
  }

  claim lacks_only_links(network, is_link, flow)

  prove every set: Nodes {
    if holds_its_links(set, network.branches, is_link, size) {
      currents.surplus(set, network, flow, size) == 0
    }
  }
}
