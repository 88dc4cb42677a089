// Dots that run along a circuit, the faster for more current.
import ../rules/circuit { Circuit }
import ../rules/hookup { Hookup }
import ../rules/solver { network_of, solve }
import ./layout { route }
import ./parts { part_length }

pub view Current(circuit: Circuit, hookup: Hookup, has_tag: Bool) {
  live flow = solve(network_of(circuit, hookup))

  for index, branch in circuit.branches {
    milliamps = F64(@flow.currents[index]) / F64(@flow.scale)
    if milliamps == 0.0 { continue }

    // A current is counted along its branch, which runs against the route if it's reversed.
    <path
      class="current"
      class.backward={(milliamps < 0.0) != branch.is_reversed}
      d={route(branch.place, has_tag).path(gap: part_length)}
      style.animation-duration="{1.2 / milliamps.abs().sqrt()}s"
    />
  }
}
