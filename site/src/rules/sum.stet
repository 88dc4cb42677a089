// Gets from a circuit's resistors to its reading, by steps in series and in parallel.
import ./circuit { Branch, Place }
import ./fraction { Fraction }
import ./laws { Flow, Network, battery_kilohms, battery_volts, drop_across }
import ./physics { obeys_laws }
import ./proofs/groups as grouping { Groups }
import ./solver { linked_groups }

// Steps are numbered from 1.
pub type Source = resistor(Place) | step(Int)

// A resistor, or several that a step has taken together. Its current runs from one joint to
// another, where a joint is a group of nodes that are joined. `drop` and `current` are on the
// flow's scale.
pub data Piece { source: Source, from: Int, to: Int, drop: Int, current: Int }

pub fn Piece.kilohms(self) -> Fraction { Fraction(@drop, @current) }

pub type Joining = series | parallel
pub data Step { joining: Joining, one: Piece, other: Piece, together: Piece }

pub type Sum =
  | no_path
  | no_resistor
  | steps(steps: List<Step>, whole: Piece)
  | bridge(red_volts: Fraction, kilohms: Fraction)

// `is_link` says which branches just join their ends.
pub fn sum_for(network: Network, flow: Flow, is_link: [Bool]) -> Sum {
  proved require obeys_laws(network, flow), flow.is_modest(), is_link.size == network.branches.size

  red_volts = battery_volts * flow.scale - battery_kilohms * flow.meter
  if flow.meter == 0 { return :no_path }
  if red_volts == 0 { return :no_resistor }

  groups = linked_groups(network.branches, is_link)
  (red, black) = (groups[Int(network.red)], groups[Int(network.black)])
  var pieces = busy_resistors(network.branches, flow, groups), steps = List<Step>()
  while pieces.size > 1 {
    (first, second, joining) = next_pair(pieces, red, black)
      else return :bridge(Fraction(red_volts, flow.scale), Fraction(red_volts, flow.meter))

    step = take_together(pieces[first], pieces[second], joining, steps.size + 1)
    pieces[first] = step.together
    _ = pieces.remove(second)
    steps.push(step)
  }

  :steps(steps, pieces[0])
}

// They're in the order of their places, so that the sum doesn't depend on which was drawn first.
fn busy_resistors(branches: [Branch], flow: Flow, groups: Groups) -> List<Piece> {
  var pieces = List<Piece>()
  for index, branch in branches {
    (drop, current) = (drop_across(branch, flow.volts), flow.currents[index])
    if branch.part is not :resistor(_) or current == 0 { continue }
    (from, to) = (groups[Int(branch.from())], groups[Int(branch.to())])
    source = Source.resistor(branch.place)
    pieces.push(
      if current > 0 {
        Piece { source, from, to, drop, current }
      } else {
        Piece { source, from: to, to: from, drop: -drop, current: -current }
      }
    )
  }

  pieces.sort_by(piece => if piece.source is :resistor(place) { Int(place) } else { 0 })
  pieces
}

fn next_pair(pieces: [Piece], red: Int, black: Int) -> (Size, Size, Joining)? {
  for first in 0..pieces.size {
    for second in 0..pieces.size {
      if first == second { continue }
      if are_in_parallel(pieces[first], pieces[second]) { return (first, second, :parallel) }
      if are_in_series(pieces, first, second, red, black) { return (first, second, :series) }
    }
  }

  none
}

fn are_in_parallel(one: Piece, other: Piece) -> Bool {
  one.from == other.from and one.to == other.to
}

// One leads to the other, by a joint that has no clip and no third piece.
fn are_in_series(pieces: [Piece], first: Size, second: Size, red: Int, black: Int) -> Bool {
  joint = pieces[first].to
  if pieces[second].from != joint or joint == red or joint == black { return false }
  for index, piece in pieces {
    if index != first and index != second and (piece.from == joint or piece.to == joint) {
      return false
    }
  }

  true
}

// In series the volts add up, and in parallel the currents do.
fn take_together(one: Piece, other: Piece, joining: Joining, number: Int) -> Step {
  source = Source.step(number)
  together = match joining {
    :series => Piece { ..one, source, to: other.to, drop: one.drop + other.drop }
    :parallel => Piece { ..one, source, current: one.current + other.current }
  }

  Step { joining, one, other, together }
}
