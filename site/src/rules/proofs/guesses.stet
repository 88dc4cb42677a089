// One of the solver's guesses about the diodes is always right. None of this runs.
part of solver

// The bits of a guess that are for the diodes after the first `count` branches.
spec fn bits_left(branches: [Branch], guess: Int, count: Size) -> Int {
  require count <= branches.size

  if count == 0 { return guess }
  bits = bits_left(branches, guess, count - 1)
  if branches[count - 1].part == :diode { bits / 2 } else { bits }
}

spec fn is_link_in(branches: [Branch], guess: Int, index: Size) -> Bool {
  require index < branches.size

  part = branches[index].part
  part == :wire or (part == :diode and bits_left(branches, guess, index) % 2 == 1)
}

spec fn guesses_for(branches: [Branch]) -> Int {
  1 << branches.count(branch => branch.part == :diode)
}

spec fn flow_for(network: Network, guess: Int) -> Flow {
  opaque

  require 0 <= guess < 1 << max_branches
  claim physics.is_balanced(network, result)
  claim every i, branch in network.branches {
    physics.part_follows(
      branch.part,
      is_link_in(network.branches, guess, i),
      physics.drop(branch, result),
      result.currents[i],
    )
  }

  flow_with(network, links_for(network.branches, guess))
}

// However the later diodes are set, there's a guess that's right for the first `count` branches. It
// tries the last of those as a gap, and if that leaves a voltage pushing forward, as a wire.
spec fn right_guess(network: Network, count: Size, later: Int) -> Int {
  spec branches = network.branches

  require count <= branches.size, 0 <= later < guesses_for(branches[count..])

  claim 0 <= result < guesses_for(branches) <= 1 << max_branches
  claim bits_left(branches, result, count) == later
  claim physics.parts_obey(branches, flow_for(network, result), count)

  if count == 0 { return later }
  last = count - 1
  prove branches[last..] == [branches[last]] + branches[count..]
  if network.branches[last].part != :diode { return right_guess(network, last, later) }
  prove guesses_for(branches[last..]) == 2 * guesses_for(branches[count..])
  (off, on) = (right_guess(network, last, 2 * later), right_guess(network, last, 2 * later + 1))
  one_of_two_is_right(network, last, off, on)
  if physics.drop(network.branches[last], flow_for(network, off)) <= 0 { off } else { on }
}

proof fn one_of_two_is_right(network: Network, diode: Size, off: Int, on: Int) {
  spec branches = network.branches

  require diode < branches.size, branches[diode].part == :diode
  require 0 <= off < 1 << max_branches, 0 <= on < 1 << max_branches
  require not is_link_in(branches, off, diode), is_link_in(branches, on, diode)
  require bits_left(branches, off, diode + 1) == bits_left(branches, on, diode + 1)

  spec x = flow_for(network, off)
  spec y = flow_for(network, on)

  require physics.parts_obey(branches, x, diode), physics.parts_obey(branches, y, diode)

  claim physics.drop(branches[diode], x) <= 0 or y.currents[diode] >= 0

  prove every i in diode + 1..branches.size {
    bits_left(branches, off, i) == bits_left(branches, on, i)
  }

  prove every i in 0..branches.size { i == diode or physics.absorbed(branches, x, y, i) >= 0 } by {
    // The earlier branches are lawful in both flows, and the later ones are guessed the same way.
    if i < diode { physics.lawful_part_absorbs(branches, x, y, i) }
    if i > diode {
      physics.guessed_part_absorbs(branches, x, y, i, is_link_in(branches, off, i))
    }
  }

  physics.a_diode_has_a_right_state(network, x, y, diode)
}
