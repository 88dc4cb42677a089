// Why a circuit reads what it does: its voltages, its currents and its sum.
import ./circuit { Branch, Circuit, Node }
import ./fraction { Fraction }
import ./hookup { Hookup }
import ./sharing { current_in }
import ./solver { network_of, solve }
import ./sum { Sum, sum_for }
import ./voltages { voltage_at }

// The milliamps run from the branch's `from()` to its `to()`, and are none if it's shared.
pub data Carried { branch: Branch, is_lead: Bool, milliamps: Fraction? }

pub fn Carried.is_off(self) -> Bool { @branch.part == :diode and @milliamps?.top == 0 }

// There's an entry in `volts` for each node, which is none if it's floating.
pub data Working { volts: List<Fraction?>, currents: List<Carried>, sum: Sum, milliamps: Fraction }

pub fn working_of(circuit: Circuit, hookup: Hookup) -> Working {
  network = network_of(circuit, hookup)
  flow = solve(network)
  currents = List.filled_by(network.branches.size, index => Carried {
    branch: network.branches[index],
    is_lead: index >= circuit.branches.size,
    milliamps: current_in(network, flow, index),
  })

  is_link = currents.map(it => it.branch.part is not :resistor(_) and not it.is_off())
  Working {
    volts: Node.all.map(node => voltage_at(network, flow, node)),
    currents,
    sum: sum_for(network, flow, is_link),
    milliamps: Fraction(flow.meter, flow.scale),
  }
}
