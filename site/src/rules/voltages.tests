import ./hookup { Hookup }
import ./samples { samples }
import ./solver { network_of, solve }
import ./wiring { diode, resistor, reversed_diode, wire, wired }

// These are for A, B, C, D and the tag, hooked up +A −B.
fn volts(branches: [Branch]) -> Text {
  network = network_of(wired(branches), Hookup { red: :a, black: :b })
  Node.all.map(node => voltage_at(network, solve(network), node)?.text() else "?").join(" ")
}

test "the red clip loses a volt for each milliamp, and what's joined to nothing floats" {
  expect volts([]) == "12 0 ? ? ?"
  expect volts([resistor(:ab, 6)]) == "72/7 0 ? ? ?"
  expect volts([wire(:ab), resistor(:cd, 1)]) == "0 0 ? ? ?"
}

test "a point that no current reaches has the voltage of what it hangs from" {
  expect volts([resistor(:ab, 2), resistor(:ac, 6), wire(:c_tag)]) == "8 0 8 ? 8"
}

test "one idle diode leaves a point floating, whichever way it faces" {
  expect volts([resistor(:ab, 2), diode(:ac), reversed_diode(:ad)]) == "8 0 ? ? ?"
}

test "idle diodes settle a point only if they hold it from above and below at one voltage" {
  chain = [resistor(:ab, 2), diode(:ac), diode(:cd)]
  expect volts(chain) == "8 0 ? ? ?"
  expect volts(chain + [resistor(:ad, 3)]) == "8 0 8 8 ?"
  expect volts(chain + [reversed_diode(:ad)]) == "8 0 8 8 ?"

  // C can be anywhere from 0 to 8 V.
  expect volts([resistor(:ab, 2), diode(:bc), reversed_diode(:ac)]) == "8 0 ? ? ?"
}

test "voltages agree with a model that works out each point's highest and lowest" (seed: u32) {
  for sample in samples(seed, 10) {
    network = network_of(sample.circuit, sample.hookup)
    flow = solve(network)
    (most, black) = (most_above(network, flow), Int(network.black))
    for node in Node.all {
      (highest, lowest) = (most[Int(node)][black], -most[black][Int(node)])
      expected = if highest == lowest { some(Fraction(highest, flow.scale)) } else { none }
      expect voltage_at(network, flow, node) == expected
    }
  }
}

// How far each node can be above each other, by Floyd and Warshall. It reads only the currents.
fn most_above(network: Network, flow: Flow) -> [[Int; 5]; 5] {
  var most = [[1 << 58; 5]; 5]
  var limits: List<(Node, Node, Int)> = Node.all.map(node => (node, node, 0))
  battery = 12 * flow.scale - flow.meter
  limits += [(network.red, network.black, battery), (network.black, network.red, -battery)]
  for index, branch in network.branches {
    current = flow.currents[index]
    drop = if branch.part is :resistor(kilohms) { kilohms * current } else { 0 }
    limits.push((branch.from(), branch.to(), drop))
    if branch.part != :diode or current > 0 { limits.push((branch.to(), branch.from(), -drop)) }
  }

  for (a, b, limit) in limits { most[Int(a)][Int(b)] = min(most[Int(a)][Int(b)], limit) }
  for via in 0..5 {
    for a in 0..5 {
      for b in 0..5 { most[a][b] = min(most[a][b], most[a][via] + most[via][b]) }
    }
  }

  most
}
