// Dots that run along a circuit, the faster for more current.
import ../rules/circuit { Branch, Circuit }
import ../rules/hookup { Hookup }
import ../rules/solver { network_of, solve }
import ./layout { route }
import ./parts { part_length }

data Stream { branch: Branch, milliamps: F64 }

fn streams(circuit: Circuit, hookup: Hookup) -> List<Stream> {
  flow = solve(network_of(circuit, hookup))
  List.filled_by(circuit.branches.size, index => Stream {
    branch: circuit.branches[index],
    milliamps: F64(flow.currents[index]) / F64(flow.scale),
  })
}

pub view Current(circuit: Circuit, hookup: Hookup, has_tag: Bool) {
  live flowing = streams(circuit, hookup).filter(stream => stream.milliamps != 0.0)

  for stream in @flowing key stream.branch.place {
    Stream { branch, milliamps } = stream

    // A current is counted along its branch, which runs against the route if it's reversed.
    <path
      class="current"
      class.backward={(milliamps < 0.0) != branch.is_reversed}
      d={route(branch.place, has_tag).path(gap: part_length)}
      style.animation-duration="{1.2 / milliamps.abs().sqrt()}s"
    />
  }
}
