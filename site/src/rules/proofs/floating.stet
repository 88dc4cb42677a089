// A node is floating just when some set that parts it from the black clip can rise. None of this
// runs.
part of voltages

spec fn is_loose(set: Nodes, network: Network, flow: Flow) -> Bool {
  require flow.currents.size == network.branches.size

  set[Int(network.red)] == set[Int(network.black)]
    and (every i in 0..network.branches.size { lets_rise(set, network.branches[i], flow, i) })
}

spec fn lets_rise(set: Nodes, branch: Branch, flow: Flow, i: Size) -> Bool {
  require i < flow.currents.size

  (from, to) = (set[Int(branch.from())], set[Int(branch.to())])
  from == to
    or (branch.part == :diode and flow.currents[i] == 0 and (to or drop(branch, flow) != 0))
}

// Volts are whole numbers on the flow's scale, so a diode that's held off has room for one more.
proof fn raising_is_possible(network: Network, flow: Flow, set: Nodes, node: Node) {
  require is_possible(network, flow), flow.is_modest(), is_loose(set, network, flow)
  require set[Int(node)] != set[Int(network.black)]
  claim is_right_voltage(network, node, none)

  higher = raised(flow, set)
  prove obeys_laws(network, higher)
}

spec fn raised(flow: Flow, set: Nodes) -> Flow {
  opaque

  require flow.is_modest()
  claim result.scale == flow.scale, result.meter == flow.meter, result.currents == flow.currents
  claim every node in 0..5 { result.volts[node] == flow.volts[node] + one_if(set[node]) }

  [a, b, c, d, tag] = flow.volts
  Flow {
    ..flow,
    volts: [
      a + one_if(set[0]),
      b + one_if(set[1]),
      c + one_if(set[2]),
      d + one_if(set[3]),
      tag + one_if(set[4]),
    ],
  }
}

spec fn one_if(is_so: Bool) -> Int {
  if is_so { 1 } else { 0 }
}

// If y had the node anywhere else, then the nodes that y lifts the most could rise in x.
proof fn nothing_else_is_possible(network: Network, x: Flow, y: Flow, node: Node) {
  require obeys_laws(network, x), obeys_laws(network, y)
  require every set: Nodes {
    set[Int(node)] == set[Int(network.black)] or not is_loose(set, network, x)
  }

  claim above_black(network, x, node) * y.scale == above_black(network, y, node) * x.scale

  set = lifted(x, y, max(lift(x, y, node), lift(x, y, network.black)))
  physics.the_laws_allow_one_reading(network, x, y)
  physics.lawful_flows_agree(network, x, y)
  prove lift(x, y, network.red) == lift(x, y, network.black)
  prove every i in 0..network.branches.size { lets_rise(set, network.branches[i], x, i) }

  // So the set could rise, and it can't part the node from the black clip.
  prove is_loose(set, network, x)
  prove lift(x, y, node) == lift(x, y, network.black)
}

// How much higher a node is in y than in x.
spec fn lift(x: Flow, y: Flow, node: Node) -> Int {
  y.volts[Int(node)] * x.scale - x.volts[Int(node)] * y.scale
}

spec fn lifted(x: Flow, y: Flow, least: Int) -> Nodes {
  opaque

  claim every node: Node { result[Int(node)] == (lift(x, y, node) >= least) }

  [
    lift(x, y, :a) >= least,
    lift(x, y, :b) >= least,
    lift(x, y, :c) >= least,
    lift(x, y, :d) >= least,
    lift(x, y, :tag) >= least,
  ]
}
