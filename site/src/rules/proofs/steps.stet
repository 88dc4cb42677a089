// Kirchhoff's law holds at every joint after each step, so the last piece carries the battery's
// whole current from the red clip to the black. None of this runs.
part of sum

// A joint is at one voltage, and only resistors carry current from one joint to another.
spec fn are_joints(groups: Groups, branches: [Branch], flow: Flow) -> Bool {
  grouping.are_nodes(groups)
    and flow.currents.size == branches.size
    and (every node in 0..node_count { flow.volts[groups[node]] == flow.volts[node] })
    and (every i in 0..branches.size {
      branches[i].part is :resistor(_)
        or flow.currents[i] == 0
        or groups[Int(branches[i].from())] == groups[Int(branches[i].to())]
    })
}

proof fn joints_are_level(branches: [Branch], is_link: [Bool], flow: Flow, groups: Groups) {
  require are_links(is_link, branches, flow)
  require grouping.follow_links(groups, branches, is_link, branches.size)
  claim are_joints(groups, branches, flow)

  prove every node in 0..node_count { flow.volts[groups[node]] == flow.volts[node] } by {
    level = nodes_of(flow.volts[node], flow.volts)
    prove kirchhoff.holds_its_links(level, branches, is_link, branches.size)
    prove grouping.splits_no_group(level, groups)
  }
}

spec fn nodes_of(label: Int, labels: [Int; node_count]) -> Nodes {
  opaque

  claim every node in 0..node_count { result[node] == (labels[node] == label) }

  [a, b, c, d, tag] = labels
  [a == label, b == label, c == label, d == label, tag == label]
}

spec fn taken_from(joint: Int, from: Int, to: Int, current: Int) -> Int {
  (if from == joint { current } else { 0 }) - (if to == joint { current } else { 0 })
}

spec fn taken_by(joint: Int, piece: Piece) -> Int {
  taken_from(joint, piece.from, piece.to, piece.current)
}

spec fn outflow(joint: Int, pieces: [Piece]) -> Int { pieces.sum(piece => taken_by(joint, piece)) }

spec fn is_balanced_at(joint: Int, pieces: [Piece], red: Int, black: Int, meter: Int) -> Bool {
  outflow(joint, pieces) == taken_from(joint, red, black, meter)
}

spec fn meet_alone(pieces: [Piece], first: Size, second: Size, red: Int, black: Int) -> Bool {
  require first < pieces.size, second < pieces.size

  joint = pieces[first].to
  pieces[second].from == joint
    and joint != red
    and joint != black
    and (every i in 0..pieces.size {
      i == first or i == second or (pieces[i].from != joint and pieces[i].to != joint)
    })
}

proof fn series_has_one_current(
  pieces: [Piece],
  first: Size,
  second: Size,
  red: Int,
  black: Int,
  flow: Flow,
) {
  require first < pieces.size, second < pieces.size, first != second
  require meet_alone(pieces, first, second, red, black)
  require lies_in(pieces[first], flow), lies_in(pieces[second], flow)
  require is_balanced_at(pieces[first].to, pieces, red, black, flow.meter)
  claim pieces[first].current == pieces[second].current
}

proof fn step_keeps_the_balance(
  joint: Int,
  pieces: [Piece],
  first: Size,
  second: Size,
  together: Piece,
) {
  require first < pieces.size, second < pieces.size, first != second
  require taken_by(joint, together)
    == taken_by(joint, pieces[first]) + taken_by(joint, pieces[second])
  claim outflow(joint, pieces.with_item_at(first, together).without(second))
    == outflow(joint, pieces)
}

proof fn step_adds_up(step: Step) {
  spec one = step.one
  spec other = step.other
  spec together = step.together

  require if step.joining == :series {
    one.current == other.current
      and together.current == one.current
      and together.drop == one.drop + other.drop
  } else {
    one.drop == other.drop
      and together.drop == one.drop
      and together.current == one.current + other.current
  }

  claim adds_up(step.joining, one.kilohms(), other.kilohms(), together.kilohms())

  (a, b, c) = (one.kilohms(), other.kilohms(), together.kilohms())
  if step.joining == :series {
    ratios_add(a.top, a.bottom, b.top, b.bottom, c.top, c.bottom, one.drop, other.drop, one.current)
  } else {
    // In parallel, it's the reciprocals that add.
    ratios_add(
      a.bottom, a.top, b.bottom, b.top, c.bottom, c.top, one.current, other.current, one.drop,
    )
  }
}

// If a/b is x/z, c/d is y/z, and e/f is (x + y)/z, then e/f is a/b + c/d.
proof fn ratios_add(a: Int, b: Int, c: Int, d: Int, e: Int, f: Int, x: Int, y: Int, z: Int) {
  require z > 0, a * z == x * b, c * z == y * d, e * z == (x + y) * f
  claim e * (b * d) == (a * d + c * b) * f
}

proof fn the_last_line_is_true(meter: Int, scale: Int, red_volts: Int) {
  require 0 < meter < 12 * scale, scale <= laws.modest, red_volts == 12 * scale - meter

  spec milliamps = Fraction(meter, scale)
  claim gives(Fraction(red_volts, meter), milliamps)
  claim Fraction(red_volts, scale).is_ratio(12 * milliamps.bottom - milliamps.top, milliamps.bottom)
}
