import random
import ../rules/samples { samples }
import ../rules/solver { reading }
import ../rules/wiring { wired }
import ../rules/working { working_of }

fn shuffled(circuit: Circuit, seed: Int) -> Circuit {
  var branches = copy circuit.branches, rng = random.new(seed)
  rng.shuffle(edit branches)
  wired(branches)
}

test "the same parts carry the same currents, in whatever order they were drawn" (
  branches: [Branch; 8],
  hookup: Hookup,
  seed: u8,
) {
  circuit = wired(branches)
  (one, other) = (streams(circuit, hookup), streams(shuffled(circuit, seed), hookup))
  expect one.map(it => it.branch).sorted_by(it => Int(it.place))
    == circuit.branches.sorted_by(it => Int(it.place))
  expect one.sorted_by(it => Int(it.branch.place)) == other.sorted_by(it => Int(it.branch.place))
}

test "the dots carry the meter's current from the red clip to the black, and lose none" (
  branches: [Branch; 8],
  clips: Hookup,
) {
  (circuit, hookup) = (wired(branches), Hookup { red: clips.red, black: clips.black })
  var gained = [0.0; 5]
  gained[Int(hookup.red)] += reading(circuit, hookup).roughly()
  gained[Int(hookup.black)] -= reading(circuit, hookup).roughly()
  for stream in streams(circuit, hookup) {
    gained[Int(stream.branch.from())] -= stream.milliamps
    gained[Int(stream.branch.to())] += stream.milliamps
  }

  expect gained.all(milliamps => milliamps.abs() < 1e-9)
}

test "the dots agree with every current that the working gives" (seed: u32) {
  for sample in samples(seed, 10) {
    currents = working_of(sample.circuit, sample.hookup).currents
    for stream in streams(sample.circuit, sample.hookup) {
      carried = currents.first_where(it => it.branch == stream.branch) else panic("it's left out")
      given = carried.milliamps else continue
      expect (stream.milliamps - given.roughly()).abs() < 1e-9
      expect (stream.milliamps == 0.0) == (given.top == 0)
    }
  }
}
