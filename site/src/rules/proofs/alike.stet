// A reading depends only on the connections that a hookup makes. None of this runs.
import ../circuit { Branch, Circuit, has_at_most_ten_parts }
import ../fraction { Fraction, equal_values_are_equal }
import ../hookup { Hookup, Terminal, are_alike, useful_hookups, useful_hookups_cover }
import ../judge { behave_alike }
import ../laws { Flow }
import ../physics {
  drop, is_powered, lawful_flows_read_alike, obeys_laws, parts_obey, power, tellegen,
}
import ../solver { network_of, reading, solve }

pub proof fn alike_hookups_read_alike(circuit: Circuit, one: Hookup, other: Hookup) {
  require are_alike(one, other)
  claim reading(circuit, one) == reading(circuit, other)

  (x, y) = (flow_of(circuit, one), flow_of(circuit, other))
  leads_are_wires(circuit, one, x)
  leads_are_wires(circuit, other, y)

  // So the tin sees the same battery in both flows, wherever the leads and the clips are.
  the_tin_takes_all_the_power(circuit, one, x, x)
  the_tin_takes_all_the_power(circuit, one, y, x)
  the_tin_takes_all_the_power(circuit, other, x, y)
  the_tin_takes_all_the_power(circuit, other, y, y)
  lawful_flows_read_alike(circuit.branches, x, y)
  equal_meters_show_one_fraction(x, reading(circuit, one), y, reading(circuit, other))
}

// A short reads 12 mA, whatever is in the tin.
pub proof fn a_short_says_nothing(circuit: Circuit, hookup: Hookup) {
  require hookup.joins(hookup.red, hookup.black)
  claim reading(circuit, hookup) == Fraction(12, 1)

  flow = flow_of(circuit, hookup)
  leads_are_wires(circuit, hookup, flow)
  equal_meters_show_one_fraction(flow, reading(circuit, hookup), flow, Fraction(12, 1))
}

pub proof fn useful_hookups_stand_for_all(a: Circuit, b: Circuit) {
  claim behave_alike(a, b)
    == (every useful in useful_hookups { reading(a, useful) == reading(b, useful) })

  if (every useful in useful_hookups { reading(a, useful) == reading(b, useful) }) {
    prove every hookup: Hookup { reading(a, hookup) == reading(b, hookup) } by {
      useful_hookups_cover(hookup)
      stand_for_one(a, b, useful_hookups, hookup)
    }
  }
}

proof fn stand_for_one(a: Circuit, b: Circuit, tried: [Hookup], hookup: Hookup) {
  require every other in tried { reading(a, other) == reading(b, other) }
  require hookup.joins(hookup.red, hookup.black) or tried.any(other => are_alike(other, hookup))
  claim reading(a, hookup) == reading(b, hookup)

  // Both circuits read as they did for a hookup like this one, or else both read 12 mA.
  if tried.first_where(other => are_alike(other, hookup)) is some(other) {
    alike_hookups_read_alike(a, other, hookup)
    alike_hookups_read_alike(b, other, hookup)
  } else {
    a_short_says_nothing(a, hookup)
    a_short_says_nothing(b, hookup)
  }
}

spec fn shows(flow: Flow, milliamps: Fraction) -> Bool {
  flow.scale > 0 and milliamps.top * flow.scale == flow.meter * milliamps.bottom
}

pub spec fn flow_of(circuit: Circuit, hookup: Hookup) -> Flow {
  opaque

  claim obeys_laws(network_of(circuit, hookup), result), shows(result, reading(circuit, hookup))

  has_at_most_ten_parts(circuit)
  solve(network_of(circuit, hookup))
}

pub proof fn equal_meters_show_one_fraction(x: Flow, a: Fraction, y: Flow, b: Fraction) {
  require shows(x, a), shows(y, b), x.meter * y.scale == y.meter * x.scale
  claim a == b

  cancel(x.scale * y.scale, a.top * b.bottom, b.top * a.bottom)
  equal_values_are_equal(a, b)
}

proof fn cancel(factor: Int, a: Int, b: Int) {
  require factor > 0, factor * a == factor * b
  claim a == b
}

// Terminals that the spare leads join are at one voltage.
spec fn is_level(hookup: Hookup, flow: Flow) -> Bool {
  every a: Terminal {
    every b: Terminal {
      if hookup.joins(a, b) { flow.volts[Int(a)] == flow.volts[Int(b)] }
    }
  }
}

pub proof fn leads_are_wires(circuit: Circuit, hookup: Hookup, flow: Flow) {
  require obeys_laws(network_of(circuit, hookup), flow)
  claim is_level(hookup, flow)
  claim circuit.branches.size <= flow.currents.size,
    parts_obey(circuit.branches, flow, circuit.branches.size)

  prove every i, lead in hookup.leads() { drop(lead, flow) == 0 } by {
    prove network_of(circuit, hookup).branches[circuit.branches.size + i] == lead
  }

  prove if hookup.yellow is some(place) { drop(Branch { place, part: :wire }, flow) == 0 }
  prove if hookup.green is some(place) { drop(Branch { place, part: :wire }, flow) == 0 }
}

// The leads that y's currents run through have none of x's voltage across them.
pub proof fn the_tin_takes_all_the_power(circuit: Circuit, hookup: Hookup, x: Flow, y: Flow) {
  spec network = network_of(circuit, hookup)

  require obeys_laws(network, y), is_level(hookup, x)
  require x.volts[Int(hookup.red)] - x.volts[Int(hookup.black)] == 12 * x.scale - x.meter

  claim is_powered(circuit.branches, x, y)

  tellegen(network, x, y)
  prove every lead in hookup.leads() {
    hookup.joins(lead.place.start, lead.place.end) and drop(lead, x) == 0
  }

  leads_take_no_power(circuit.branches, hookup.leads(), x, y, network.branches.size)
}

proof fn leads_take_no_power(parts: [Branch], leads: [Branch], x: Flow, y: Flow, count: Size) {
  require count <= parts.size + leads.size, count <= y.currents.size
  require every lead in leads { drop(lead, x) == 0 }
  claim power(parts + leads, x, y, count) == power(parts, x, y, min(count, parts.size))

  if count > 0 { leads_take_no_power(parts, leads, x, y, count - 1) }
}
