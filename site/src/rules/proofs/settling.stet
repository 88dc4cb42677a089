// A branch is shared just when some order has room for it to carry less or more. None of this runs.
part of sharing

// The ranges for an order, with one of them cut down to what's less than its current, or more.
spec fn trial(network: Network, flow: Flow, order: Heights, at: Size, is_more: Bool) -> [Range] {
  opaque

  require flow.is_modest(), at < network.branches.size, flow.currents.size == network.branches.size
  claim result.size == network.branches.size
  claim every i in 0..result.size {
    result[i] == trial_range(network.branches[i], flow, order, i, i == at, is_more)
  }

  range_list(0, network.branches.size)
    .map(i => trial_range(network.branches[i], flow, order, i, i == at, is_more))
}

spec fn trial_range(
  branch: Branch,
  flow: Flow,
  order: Heights,
  i: Size,
  is_cut: Bool,
  is_more: Bool,
) -> Range {
  require flow.is_modest(), i < flow.currents.size

  range = range_for(branch, flow, order, i)
  if not is_cut { return range }
  if is_more {
    return Range { ..range, least: max(range.least, flow.currents[i] + 1) }
  }

  Range { ..range, most: min(range.most, flow.currents[i] - 1) }
}

spec fn has_room_to_differ(network: Network, flow: Flow, order: Heights, at: Size) -> Bool {
  require flow.is_modest(), at < network.branches.size, flow.currents.size == network.branches.size

  is_roomy(network, flow.meter, trial(network, flow, order, at, false))
    or is_roomy(network, flow.meter, trial(network, flow, order, at, true))
}

proof fn differing_is_possible(network: Network, flow: Flow, order: Heights, at: Size) {
  require is_possible(network, flow), flow.is_modest(), at < network.branches.size
  require has_room_to_differ(network, flow, order, at)
  claim is_right_current(network, at, none)
  claim network.branches[at].part is not :resistor(_), drop(network.branches[at], flow) == 0

  is_more = is_roomy(network, flow.meter, trial(network, flow, order, at, true))
  other = rebalanced(network, flow, trial(network, flow, order, at, is_more))
  prove obeys_laws(network, other)
  prove runs_down(order, network.branches, other.currents)
  prove flow.currents[at] * other.scale != other.currents[at] * flow.scale
}

// If y had another current in the branch, then y's own order would have room for that.
proof fn nothing_else_is_possible(network: Network, x: Flow, y: Flow, at: Size) {
  require obeys_laws(network, x), x.is_modest(), is_possible(network, y), at < network.branches.size
  require every order in orders { not has_room_to_differ(network, x, order, at) }

  spec is_same = x.currents[at] * y.scale == y.currents[at] * x.scale
  claim is_same

  prove every heights: Heights {
    if runs_down(heights, network.branches, y.currents) { is_same }
  } by {
    order = loops.ranked(heights, heights)
    every_order_is_listed(order)
    if not is_same { its_order_has_room(network, x, y, order, at) }
  }
}

proof fn every_order_is_listed(order: Heights) {
  require every a in 0..node_count { 0 <= order[a] < node_count }
  require every a in 0..node_count {
    every b in 0..a { order[a] != order[b] }
  }

  claim orders.has(order)

  // This is where it comes in the list.
  at = 24 * order[4]
    + 6 * lower_before(order, 3)
    + 2 * lower_before(order, 2)
    + lower_before(order, 1)
  prove orders[at] == order
}

spec fn lower_before(order: Heights, node: Size) -> Int {
  require node < node_count

  (if 0 < node and order[0] < order[node] { 1 } else { 0 })
    + (if 1 < node and order[1] < order[node] { 1 } else { 0 })
    + (if 2 < node and order[2] < order[node] { 1 } else { 0 })
}

proof fn its_order_has_room(network: Network, x: Flow, y: Flow, order: Heights, at: Size) {
  spec branches = network.branches

  require obeys_laws(network, x), x.is_modest(), obeys_laws(network, y), at < branches.size
  require runs_down(order, branches, y.currents)
  require x.currents[at] * y.scale != y.currents[at] * x.scale

  claim has_room_to_differ(network, x, order, at)

  is_more = y.currents[at] * x.scale > x.currents[at] * y.scale
  ranges = trial(network, x, order, at, is_more)
  physics.the_laws_allow_one_reading(network, x, y)
  physics.lawful_flows_agree(network, x, y)
  prove every i in 0..branches.size {
    ranges[i].least <= ranges[i].most
      and nearly_holds(ranges[i], x.scale, y.currents[i], y.scale, i == at)
  } by {
    none_exceeds_the_meter(network, y, order, i)
    range_holds(branches[i], x, y, order, i)
    trial_range_holds(branches[i], x, y, order, i, i == at, is_more)
  }

  prove every set: Nodes { room(set, network, x.meter, ranges) >= 0 } by {
    kirchhoff.nodes_balance_each_set(network, y, set)
    capacity_covers(set, branches, ranges, x.scale, y, at, branches.size)
  }
}

// The range is on `scale`, and the current on `its_scale`. The current may fall between two whole
// numbers of the range's, so a range that has been cut may miss it by less than one.
spec fn nearly_holds(range: Range, scale: Int, current: Int, its_scale: Int, is_cut: Bool) -> Bool {
  margin = if is_cut { its_scale - 1 } else { 0 }
  range.least * its_scale - margin <= current * scale <= range.most * its_scale + margin
}

// All that runs down from a height has come through the meter.
proof fn none_exceeds_the_meter(network: Network, flow: Flow, order: Heights, at: Size) {
  require obeys_laws(network, flow), runs_down(order, network.branches, flow.currents)
  require at < network.branches.size
  claim -flow.meter <= flow.currents[at] <= flow.meter

  branch = network.branches[at]
  high = at_least(order, max(order[Int(branch.from())], order[Int(branch.to())]))
  physics.shorts_are_harmless(network, flow)
  kirchhoff.nodes_balance_each_set(network, flow, high)
  kirchhoff.all_cross_outward(high, network.branches, flow.currents, network.branches.size)
}

spec fn at_least(order: Heights, height: Int) -> Nodes {
  claim every node in 0..node_count { result[node] == (order[node] >= height) }

  [a, b, c, d, tag] = order
  [a >= height, b >= height, c >= height, d >= height, tag >= height]
}

proof fn range_holds(branch: Branch, x: Flow, y: Flow, order: Heights, i: Size) {
  require x.is_modest(), i < x.currents.size, i < y.currents.size, x.scale > 0, y.scale > 0
  require physics.part_obeys(branch.part, drop(branch, x), x.currents[i])
  require physics.part_obeys(branch.part, drop(branch, y), y.currents[i])
  require physics.agree_on(branch, x, y, i), x.meter * y.scale == y.meter * x.scale
  require -y.meter <= y.currents[i] <= y.meter
  require y.currents[i] <= 0 or order[Int(branch.from())] > order[Int(branch.to())]
  require y.currents[i] >= 0 or order[Int(branch.from())] < order[Int(branch.to())]
  claim nearly_holds(range_for(branch, x, order, i), x.scale, y.currents[i], y.scale, false)
}

proof fn trial_range_holds(
  branch: Branch,
  x: Flow,
  y: Flow,
  order: Heights,
  i: Size,
  is_cut: Bool,
  is_more: Bool,
) {
  require x.is_modest(), i < x.currents.size, i < y.currents.size, y.scale > 0
  require nearly_holds(range_for(branch, x, order, i), x.scale, y.currents[i], y.scale, false)
  require if is_cut and is_more { y.currents[i] * x.scale > x.currents[i] * y.scale }
  require if is_cut and not is_more { y.currents[i] * x.scale < x.currents[i] * y.scale }

  spec range = trial_range(branch, x, order, i, is_cut, is_more)
  claim range.least <= range.most, nearly_holds(range, x.scale, y.currents[i], y.scale, is_cut)
}

proof fn capacity_covers(
  set: Nodes,
  branches: [Branch],
  ranges: [Range],
  scale: Int,
  y: Flow,
  at: Size,
  count: Size,
) {
  require count <= branches.size, count <= ranges.size, count <= y.currents.size, y.scale > 0
  require every i in 0..count {
    nearly_holds(ranges[i], scale, y.currents[i], y.scale, i == at)
  }

  claim crossing(set, branches, y.currents, count) * scale
    <= capacity(set, branches, ranges, count) * y.scale + (if at < count { y.scale - 1 } else { 0 })

  if count > 0 {
    capacity_covers(set, branches, ranges, scale, y, at, count - 1)
  }
}
