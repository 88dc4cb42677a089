// Hoffman's theorem, by narrowing one range after another to a single current. None of this runs.
part of sharing

// The most current that can leave a set by the first `count` branches.
spec fn capacity(set: Nodes, branches: [Branch], ranges: [Range], count: Size) -> Int {
  require count <= branches.size, count <= ranges.size

  if count == 0 { return 0 }
  last = count - 1
  capacity(set, branches, ranges, last) + most_by(set, branches[last], ranges[last])
}

spec fn most_by(set: Nodes, branch: Branch, range: Range) -> Int {
  if leaves(set, branch) { return range.most }
  if enters(set, branch) { -range.least } else { 0 }
}

spec fn leaves(set: Nodes, branch: Branch) -> Bool {
  set[Int(branch.from())] and not set[Int(branch.to())]
}

spec fn enters(set: Nodes, branch: Branch) -> Bool {
  set[Int(branch.to())] and not set[Int(branch.from())]
}

// How much more a set could pass on than the battery brings it.
spec fn room(set: Nodes, network: Network, meter: Int, ranges: [Range]) -> Int {
  require ranges.size == network.branches.size

  capacity(set, network.branches, ranges, ranges.size)
    - across(set, network.red, network.black, meter)
}

spec fn is_roomy(network: Network, meter: Int, ranges: [Range]) -> Bool {
  ranges.size == network.branches.size
    and (every i in 0..ranges.size { ranges[i].least <= ranges[i].most })
    and (every set: Nodes { room(set, network, meter, ranges) >= 0 })
}

// Narrows the first `count` ranges to one current each.
spec fn narrowed(network: Network, meter: Int, ranges: [Range], count: Size) -> [Range] {
  opaque

  require is_roomy(network, meter, ranges), count <= ranges.size
  claim is_roomy(network, meter, result)
  claim every i in 0..ranges.size {
    ranges[i].least <= result[i].least and result[i].most <= ranges[i].most
  }

  claim every i in 0..count { result[i].least == result[i].most }

  if count == 0 { return ranges }
  last = count - 1
  earlier = narrowed(network, meter, ranges, last)
  cuts.every_set_is_listed()
  current = least_needed(network, meter, earlier, last, node_sets)
  narrowing_leaves_room(network, meter, earlier, last, current)
  earlier.with_item_at(last, Range { least: current, most: current })
}

// The least that a branch can carry without leaving any of the sets short of room.
spec fn least_needed(
  network: Network,
  meter: Int,
  ranges: [Range],
  at: Size,
  sets: [Nodes],
) -> Int {
  opaque

  require is_roomy(network, meter, ranges), at < ranges.size
  claim ranges[at].least <= result <= ranges[at].most
  claim every set in sets {
    if leaves(set, network.branches[at]) {
      result >= ranges[at].most - room(set, network, meter, ranges)
    }
  }

  claim every set: Nodes {
    if enters(set, network.branches[at]) {
      result <= ranges[at].least + room(set, network, meter, ranges)
    }
  }

  left = sets.last() else return ranges[at].least
  earlier = least_needed(network, meter, ranges, at, sets[..sets.size - 1])
  if not leaves(left, network.branches[at]) { return earlier }
  prove every set: Nodes {
    if enters(set, network.branches[at]) {
      room(left, network, meter, ranges) + room(set, network, meter, ranges)
        >= ranges[at].most - ranges[at].least
    }
  } by {
    both_ends_have_room(network, meter, ranges, at, left, set)
  }

  max(earlier, ranges[at].most - room(left, network, meter, ranges))
}

proof fn both_ends_have_room(
  network: Network,
  meter: Int,
  ranges: [Range],
  at: Size,
  left: Nodes,
  entered: Nodes,
) {
  require is_roomy(network, meter, ranges), at < ranges.size
  require leaves(left, network.branches[at]), enters(entered, network.branches[at])
  claim room(left, network, meter, ranges) + room(entered, network, meter, ranges)
    >= ranges[at].most - ranges[at].least

  capacity_is_submodular(network.branches, ranges, at, left, entered, ranges.size)

  // The union and the intersection both have room, without counting on this branch.
  prove room(either(left, entered), network, meter, ranges) >= 0
  prove room(both(left, entered), network, meter, ranges) >= 0
}

proof fn capacity_is_submodular(
  branches: [Branch],
  ranges: [Range],
  at: Size,
  left: Nodes,
  entered: Nodes,
  count: Size,
) {
  require ranges.size == branches.size, at < ranges.size, count <= ranges.size
  require every i in 0..ranges.size { ranges[i].least <= ranges[i].most }
  require leaves(left, branches[at]), enters(entered, branches[at])
  claim capacity(left, branches, ranges, count) + capacity(entered, branches, ranges, count)
    >= capacity(either(left, entered), branches, ranges, count)
      + capacity(both(left, entered), branches, ranges, count)
      + (if at < count { ranges[at].most - ranges[at].least } else { 0 })

  if count > 0 {
    capacity_is_submodular(branches, ranges, at, left, entered, count - 1)
  }
}

spec fn either(a: Nodes, b: Nodes) -> Nodes {
  opaque

  claim every node in 0..node_count { result[node] == (a[node] or b[node]) }

  [a[0] or b[0], a[1] or b[1], a[2] or b[2], a[3] or b[3], a[4] or b[4]]
}

spec fn both(a: Nodes, b: Nodes) -> Nodes {
  opaque

  claim every node in 0..node_count { result[node] == (a[node] and b[node]) }

  [a[0] and b[0], a[1] and b[1], a[2] and b[2], a[3] and b[3], a[4] and b[4]]
}

spec fn outside(set: Nodes) -> Nodes {
  opaque

  claim every node in 0..node_count { result[node] != set[node] }

  [not set[0], not set[1], not set[2], not set[3], not set[4]]
}

proof fn narrowing_leaves_room(
  network: Network,
  meter: Int,
  ranges: [Range],
  at: Size,
  current: Int,
) {
  require is_roomy(network, meter, ranges), at < ranges.size
  require ranges[at].least <= current <= ranges[at].most
  require every set: Nodes {
    spare = room(set, network, meter, ranges)
    (if leaves(set, network.branches[at]) { current >= ranges[at].most - spare })
      and (if enters(set, network.branches[at]) { current <= ranges[at].least + spare })
  }

  spec after = ranges.with_item_at(at, Range { least: current, most: current })
  claim is_roomy(network, meter, after)
}

// The flow, with other currents that are in the ranges and obey Kirchhoff's law.
spec fn rebalanced(network: Network, flow: Flow, ranges: [Range]) -> Flow {
  opaque

  require physics.obeys_battery(network, flow), is_roomy(network, flow.meter, ranges)
  claim result.scale == flow.scale, result.volts == flow.volts
  claim physics.is_balanced(network, result)
  claim every i in 0..ranges.size { ranges[i].least <= result.currents[i] <= ranges[i].most }

  points = narrowed(network, flow.meter, ranges, ranges.size)
  other = Flow { ..flow, currents: points.map(point => point.least) }
  prove every set: Nodes { kirchhoff.surplus(set, network, other, ranges.size) == 0 } by {
    points_are_carried(set, network.branches, points, other.currents, ranges.size)
    prove room(set, network, flow.meter, points) >= 0
    prove room(outside(set), network, flow.meter, points) >= 0
  }

  kirchhoff.sets_balance_each_node(network, other)
  other
}

proof fn points_are_carried(
  set: Nodes,
  branches: [Branch],
  points: [Range],
  currents: [Int],
  count: Size,
) {
  require count <= branches.size, count <= points.size, count <= currents.size
  require every i in 0..count {
    points[i].least == currents[i] and points[i].most == currents[i]
  }

  claim capacity(set, branches, points, count) == crossing(set, branches, currents, count)
  claim capacity(outside(set), branches, points, count) == -crossing(set, branches, currents, count)

  if count > 0 {
    points_are_carried(set, branches, points, currents, count - 1)
  }
}
