import ./hookup { Hookup }
import ./samples { samples }
import ./solver { network_of, solve }
import ./wiring { diode, resistor, reversed_diode, wire, wired }

const a_to_b = Hookup { red: :a, black: :b }

// The parts come first, and then the leads.
fn milliamps(branches: [Branch], hookup: Hookup = a_to_b) -> Text {
  network = network_of(wired(branches), hookup)
  flow = solve(network)
  List.filled_by(flow.currents.size, i => current_in(network, flow, i)?.text() else "?").join(" ")
}

test "there's an order for each way to line up the five nodes" { expect orders.size == 120 }

test "a current is counted along its branch" {
  expect milliamps([resistor(:ab, 3), resistor(:ac, 6), wire(:bc)]) == "8/3 4/3 -4/3"
}

test "links that are side by side share a current, though those before and after them don't" {
  path = [resistor(:ac, 2), wire(:cd), wire(:bd)]
  expect milliamps(path) == "4 4 -4"
  expect milliamps(path, hookup: Hookup { ..a_to_b, green: :cd }) == "4 ? -4 ?"
  expect milliamps(path + [diode(:c_tag), reversed_diode(:d_tag)]) == "4 ? -4 ? ?"
}

test "no current goes round a loop of wires that hangs from the path" {
  ring = [resistor(:ab, 2), wire(:ac), wire(:cd), wire(:ad)]
  expect milliamps(ring) == "4 0 0 0"
}

test "a diode that could only send current back round a loop carries none" {
  expect milliamps([wire(:ab), diode(:bc), wire(:ac)]) == "12 0 0"
  expect milliamps([wire(:ab), reversed_diode(:bc), wire(:ac)]) == "? ? ?"
}

test "a wire across two equal ways is shared, though the solver gives it nothing" {
  square = [wire(:ac), wire(:bc), wire(:ad), wire(:bd)]
  expect milliamps(square + [wire(:cd)]) == "? ? ? ? ?"
}

test "with no path, nothing is shared" {
  expect milliamps([wire(:ac), wire(:cd), diode(:ad)]) == "0 0 0"
}

test "currents agree with a model that tries every tree of links" (seed: u32) {
  for sample in samples(seed, 5) {
    network = network_of(sample.circuit, sample.hookup)
    flow = solve(network)
    ways = List
      .filled_by(1 << network.branches.size, it => it)
      .filter_map(chosen => currents_by_tree(network, flow, chosen))
    for index, current in ways[0] {
      is_settled = ways.all(way => way[index] == current)
      expected = if is_settled { some(Fraction(current, flow.scale)) } else { none }
      expect current_in(network, flow, index) == expected
    }
  }
}

// Every flow with no loop is a blend of flows whose links make trees. This finds the one that uses
// the links whose bits are set, by working in from the leaves.
fn currents_by_tree(network: Network, flow: Flow, chosen: Int) -> List<Int>? {
  var currents = List.filled(network.branches.size, 0), left = List<Int>(), spare = [0; 5]
  spare[Int(network.red)] += flow.meter
  spare[Int(network.black)] -= flow.meter
  for index, branch in network.branches {
    (from, to) = (Int(branch.from()), Int(branch.to()))
    drop = flow.volts[from] - flow.volts[to]
    is_chosen = (chosen >> index) % 2 == 1
    if is_chosen and (drop != 0 or branch.part is :resistor(_) or left.size == 4) { return none }
    if is_chosen { left.push(index) }
    if branch.part is :resistor(kilohms) { currents[index] = drop / kilohms }
    spare[from] -= currents[index]
    spare[to] += currents[index]
  }

  while not left.is_empty() {
    ends = left.flat_map(it => [network.branches[it].from(), network.branches[it].to()])
    leaf = try ends.find_where(end => ends.count(other => other == end) == 1)
    index = left.remove(leaf / 2)
    branch = network.branches[index]
    (from, to) = (Int(branch.from()), Int(branch.to()))
    currents[index] = if leaf % 2 == 0 { spare[from] } else { -spare[to] }
    if branch.part == :diode and currents[index] < 0 { return none }
    spare[from] -= currents[index]
    spare[to] += currents[index]
  }

  if spare.all(it => it == 0) { currents } else { none }
}
