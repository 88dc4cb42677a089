// Why a circuit reads what it does: its voltages, its currents and its sum.
import ./circuit { Branch, Circuit, Node, node_count }
import ./fraction { Fraction }
import ./hookup { Hookup }
import ./sharing { current_in, is_right_current }
import ./solver { network_of, reading, solve }
import ./sum { Sum, are_true, ends_at, is_known, sum_for }
import ./voltages { is_right_voltage, voltage_at }

// The milliamps run from the branch's `from()` to its `to()`, and are none if it's shared.
pub data Carried { branch: Branch, is_lead: Bool, milliamps: Fraction? }

pub fn Carried.is_off(self) -> Bool { @branch.part == :diode and @milliamps?.top == 0 }

// There's an entry in `volts` for each node, which is none if it's floating.
pub data Working { volts: List<Fraction?>, currents: List<Carried>, sum: Sum, milliamps: Fraction }

pub fn working_of(circuit: Circuit, hookup: Hookup) -> Working {
  spec wired = network_of(circuit, hookup)
  claim result.volts.size == node_count
  claim every node: Node { is_right_voltage(wired, node, result.volts[Int(node)]) }
  claim result.currents.size == wired.branches.size
  claim every index, carried in result.currents {
    carried.branch == wired.branches[index]
      and carried.is_lead == (index >= circuit.branches.size)
      and is_right_current(wired, index, carried.milliamps)
  }

  // A student is never left without a number for a resistor, or told that a diode runs backward.
  claim every carried in result.currents {
    if carried.milliamps is some(milliamps) {
      carried.branch.part != :diode or milliamps.top >= 0
    } else {
      carried.branch.part is not :resistor(_)
    }
  }

  // The sum ends at just what the meter would show.
  claim result.milliamps == reading(circuit, hookup), ends_at(result.sum, reading(circuit, hookup))
  claim if result.sum is :steps(steps, whole) {
    are_true(steps, wired, solve(wired)) and is_known(whole, wired, solve(wired), steps, steps.size)
  }

  network = network_of(circuit, hookup)
  flow = solve(network)
  currents = List.filled_by(network.branches.size, index => Carried {
    branch: network.branches[index],
    is_lead: index >= circuit.branches.size,
    milliamps: current_in(network, flow, index),
  })

  is_link = currents.map(it => it.branch.part is not :resistor(_) and not it.is_off())
  Working {
    volts: Node.all.map(node => voltage_at(network, flow, node)),
    currents,
    sum: sum_for(network, flow, is_link),
    milliamps: Fraction(flow.meter, flow.scale),
  }
}
