// Dots that run along a circuit, the faster for more current.
import ../rules/circuit { Branch, Circuit }
import ../rules/hookup { Hookup }
import ../rules/solver { network_of, solve }
import ../rules/wiring { wired }
import ./layout { route }
import ./parts { part_length }

data Stream { branch: Branch, milliamps: F64 }

fn streams(circuit: Circuit, hookup: Hookup) -> List<Stream> {
  // Among diodes that are side by side, the solver favors the first. So the parts are put in order,
  // or a drawing that's just like the tin could show the current going another way.
  ordered = wired(circuit.branches.sorted_by(branch => Int(branch.place)))
  flow = solve(network_of(ordered, hookup))
  List.filled_by(ordered.branches.size, index => Stream {
    branch: ordered.branches[index],
    milliamps: F64(flow.currents[index]) / F64(flow.scale),
  })
}

pub view Current(circuit: Circuit, hookup: Hookup, has_tag: Bool) {
  live flowing = streams(circuit, hookup).filter(stream => stream.milliamps != 0.0)

  for stream in @flowing key stream.branch.place {
    Stream { branch, milliamps } = stream

    // A current is counted along its branch, which runs against the route if it's reversed.
    <path
      class="current"
      class.backward={(milliamps < 0.0) != branch.is_reversed}
      d={route(branch.place, has_tag).path(gap: part_length)}
      style.animation-duration="{1.2 / milliamps.abs().sqrt()}s"
    />
  }
}
