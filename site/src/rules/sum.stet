// Gets from a circuit's resistors to its reading, by steps in series and in parallel.
import ./circuit { Branch, Place, node_count }
import ./cuts { Nodes }
import ./fraction { Fraction }
import ./laws { Flow, Network, battery_kilohms, battery_volts, drop_across }
import ./physics { obeys_laws }
import ./proofs/currents as kirchhoff { crossing }
import ./proofs/groups as grouping
import ./solver { Groups, linked_groups }

part proofs/steps

// Steps are numbered from 1.
pub type Source = resistor(Place) | step(Int)

// A resistor, or several that a step has taken together. Its current runs from one joint to
// another, where a joint is a group of nodes that are joined. `drop` and `current` are on the
// flow's scale.
pub data Piece { source: Source, from: Int, to: Int, drop: Int, current: Int }
  where drop > 0 and current > 0

pub fn Piece.kilohms(self) -> Fraction { Fraction(@drop, @current) }

pub type Joining = series | parallel
pub data Step { joining: Joining, one: Piece, other: Piece, together: Piece }

pub type Sum =
  | no_path
  | no_resistor
  | steps(steps: List<Step>, whole: Piece)
  | bridge(red_volts: Fraction, kilohms: Fraction)

// The last line is true, and there's no sum just at 0 mA and at 12.
pub spec fn ends_at(sum: Sum, milliamps: Fraction) -> Bool {
  (top, bottom) = (milliamps.top, milliamps.bottom)
  match sum {
    :no_path => top == 0
    :no_resistor => top == 12 * bottom
    :steps(_, whole) => gives(whole.kilohms(), milliamps)
    :bridge(red_volts, kilohms) =>
      gives(kilohms, milliamps) and red_volts.is_ratio(12 * bottom - top, bottom)
  }
}

// 12 ÷ (1 + kilohms) = milliamps.
spec fn gives(kilohms: Fraction, milliamps: Fraction) -> Bool {
  kilohms.top > 0 and milliamps.is_ratio(12 * kilohms.bottom, kilohms.bottom + kilohms.top)
}

// Each step takes real resistors or earlier results, and is true of the flow.
pub spec fn are_true(steps: [Step], network: Network, flow: Flow) -> Bool {
  every index, step in steps {
    is_true(step, flow)
      and step.together.source == :step(index + 1)
      and is_known(step.one, network, flow, steps, index)
      and is_known(step.other, network, flow, steps, index)
  }
}

// It's a resistor, with that resistor's value and voltage, or the result of one of `count` steps.
pub spec fn is_known(
  piece: Piece,
  network: Network,
  flow: Flow,
  steps: [Step],
  count: Size,
) -> Bool {
  match piece.source {
    :step(number) => 1 <= number <= min(count, steps.size) and steps[number - 1].together == piece
    :resistor(place) => any branch in network.branches {
      branch.place == place
        and branch.part is :resistor(kilohms)
        and piece.drop == physics.drop(branch, flow).abs()
        and piece.drop == kilohms * piece.current
    }
  }
}

spec fn is_true(step: Step, flow: Flow) -> Bool {
  Step { joining, one, other, together } = step
  lies_in(one, flow)
    and lies_in(other, flow)
    and lies_in(together, flow)
    and (if joining == :series {
      one.to == other.from and one.current == other.current
    } else {
      one.from == other.from and one.to == other.to
    })
    and adds_up(joining, one.kilohms(), other.kilohms(), together.kilohms())
}

spec fn lies_in(piece: Piece, flow: Flow) -> Bool {
  0 <= piece.from < node_count
    and 0 <= piece.to < node_count
    and piece.drop == flow.volts[piece.from] - flow.volts[piece.to]
}

// In series it's a + b, and in parallel (a × b) ÷ (a + b).
spec fn adds_up(joining: Joining, a: Fraction, b: Fraction, together: Fraction) -> Bool {
  crossed = a.top * b.bottom + b.top * a.bottom
  match joining {
    :series => together.is_ratio(crossed, a.bottom * b.bottom)
    :parallel => together.is_ratio(a.top * b.top, crossed)
  }
}

// A link has no voltage across it, and any other wire or diode has no current.
pub spec fn are_links(is_link: [Bool], branches: [Branch], flow: Flow) -> Bool {
  is_link.size == branches.size
    and flow.currents.size == branches.size
    and (every i in 0..branches.size {
      if is_link[i] {
        physics.drop(branches[i], flow) == 0
      } else {
        branches[i].part is :resistor(_) or flow.currents[i] == 0
      }
    })
}

// `is_link` says which branches just join their ends.
pub fn sum_for(network: Network, flow: Flow, is_link: [Bool]) -> Sum {
  proved require obeys_laws(network, flow),
    flow.is_modest(),
    are_links(is_link, network.branches, flow)
  claim ends_at(result, Fraction(flow.meter, flow.scale))
  claim if result is :steps(steps, whole) {
    are_true(steps, network, flow) and is_known(whole, network, flow, steps, steps.size)
  }

  proof physics.shorts_are_harmless(network, flow)
  red_volts = battery_volts * flow.scale - battery_kilohms * flow.meter
  if flow.meter == 0 { return :no_path }
  if red_volts == 0 { return :no_resistor }

  groups = linked_groups(network.branches, is_link)
  (red, black) = (groups[Int(network.red)], groups[Int(network.black)])
  proof joints_are_level(network.branches, is_link, flow, groups)
  var pieces = busy_resistors(network, flow, groups), steps = List<Step>()
  prove every joint in 0..node_count { is_balanced_at(joint, pieces, red, black, flow.meter) } by {
    kirchhoff.nodes_balance_each_set(network, flow, nodes_of(joint, groups))
  }

  proof the_last_line_is_true(flow.meter, flow.scale, red_volts)
  while pieces.size > 1 {
    invariant every piece in pieces {
      lies_in(piece, flow) and is_known(piece, network, flow, steps, steps.size)
    }

    invariant every joint in 0..node_count { is_balanced_at(joint, pieces, red, black, flow.meter) }
    invariant are_true(steps, network, flow)

    (first, second, joining) = next_pair(pieces, red, black)
      else return :bridge(Fraction(red_volts, flow.scale), Fraction(red_volts, flow.meter))

    spec before = pieces
    proof if joining == :series {
      series_has_one_current(pieces, first, second, red, black, flow)
    }

    step = take_together(pieces[first], pieces[second], joining, steps.size + 1)
    proof step_adds_up(step)
    pieces[first] = step.together
    _ = pieces.remove(second)
    prove every joint in 0..node_count {
      is_balanced_at(joint, pieces, red, black, flow.meter)
    } by {
      step_keeps_the_balance(joint, before, first, second, step.together)
    }

    steps.push(step)
  }

  prove is_balanced_at(red, pieces, red, black, flow.meter),
    is_balanced_at(black, pieces, red, black, flow.meter)
  prove pieces.size == 1 and pieces[0].drop == red_volts and pieces[0].current == flow.meter
  :steps(steps, pieces[0])
}

// They're in the order of their places, so that the sum doesn't depend on which was drawn first.
fn busy_resistors(network: Network, flow: Flow, groups: Groups) -> List<Piece> {
  proved require obeys_laws(network, flow),
    flow.is_modest(),
    are_joints(groups, network.branches, flow)
  claim every piece in result {
    lies_in(piece, flow) and is_known(piece, network, flow, [], 0)
  }

  claim every joint in 0..node_count {
    outflow(joint, result)
      == crossing(nodes_of(joint, groups), network.branches, flow.currents, network.branches.size)
  }

  var pieces = List<Piece>()
  for index, branch in network.branches {
    invariant every joint in 0..node_count {
      outflow(joint, pieces)
        == crossing(nodes_of(joint, groups), network.branches, flow.currents, index)
    }

    (drop, current) = (drop_across(branch, flow.volts), flow.currents[index])
    if branch.part is not :resistor(_) or current == 0 { continue }
    (from, to) = (groups[Int(branch.from())], groups[Int(branch.to())])
    source = Source.resistor(branch.place)
    pieces.push(
      if current > 0 {
        Piece { source, from, to, drop, current }
      } else {
        Piece { source, from: to, to: from, drop: -drop, current: -current }
      }
    )
  }

  pieces.sort_by(piece => if piece.source is :resistor(place) { Int(place) } else { 0 })
  pieces
}

fn next_pair(pieces: [Piece], red: Int, black: Int) -> (Size, Size, Joining)? {
  claim if result is some((first, second, joining)) {
    first < pieces.size
      and second < pieces.size
      and first != second
      and (if joining == :series {
        meet_alone(pieces, first, second, red, black)
      } else {
        are_in_parallel(pieces[first], pieces[second])
      })
  }

  for first in 0..pieces.size {
    for second in 0..pieces.size {
      if first == second { continue }
      if are_in_parallel(pieces[first], pieces[second]) { return (first, second, :parallel) }
      if are_in_series(pieces, first, second, red, black) { return (first, second, :series) }
    }
  }

  none
}

fn are_in_parallel(one: Piece, other: Piece) -> Bool {
  one.from == other.from and one.to == other.to
}

// One leads to the other, by a joint that has no clip and no third piece.
fn are_in_series(pieces: [Piece], first: Size, second: Size, red: Int, black: Int) -> Bool {
  proved require first < pieces.size, second < pieces.size
  claim result == meet_alone(pieces, first, second, red, black)

  joint = pieces[first].to
  if pieces[second].from != joint or joint == red or joint == black { return false }
  for index, piece in pieces {
    if index != first and index != second and (piece.from == joint or piece.to == joint) {
      return false
    }
  }

  true
}

// In series the volts add up, and in parallel the currents do.
fn take_together(one: Piece, other: Piece, joining: Joining, number: Int) -> Step {
  source = Source.step(number)
  together = match joining {
    :series => Piece { ..one, source, to: other.to, drop: one.drop + other.drop }
    :parallel => Piece { ..one, source, current: one.current + other.current }
  }

  Step { joining, one, other, together }
}
