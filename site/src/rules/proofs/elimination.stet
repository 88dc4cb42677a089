// What holds at each stage of nodal's elimination. Taking a node out of a network of conductances
// leaves a smaller network, whose numbers are fractions over `scale`. None of this runs.
import ../circuit { node_count }
import ../cuts { Nodes }
import ../nodal { Rows }
import ./matrix { Vector }

pub spec fn column_of(rows: Rows, column: Int) -> Vector {
  require 0 <= column <= node_count
  claim every row in 0..node_count { result.at(row) == rows[row][column] }

  Vector {
    a: rows[0][column],
    b: rows[1][column],
    c: rows[2][column],
    d: rows[3][column],
    e: rows[4][column],
  }
}

pub spec fn vector_of(numbers: [Int]) -> Vector {
  require numbers.size >= node_count

  Vector { a: numbers[0], b: numbers[1], c: numbers[2], d: numbers[3], e: numbers[4] }
}

pub spec fn total(x: Vector, set: Nodes) -> Int {
  (if set[0] { x.a } else { 0 })
    + (if set[1] { x.b } else { 0 })
    + (if set[2] { x.c } else { 0 })
    + (if set[3] { x.d } else { 0 })
    + (if set[4] { x.e } else { 0 })
}

pub spec fn nodes_from(first: Int) -> Nodes {
  [first <= 0, first <= 1, first <= 2, first <= 3, first <= 4]
}

// How much a current from one node to another takes out of a set.
pub spec fn out_of(set: Nodes, from: Int, to: Int, current: Int) -> Int {
  require 0 <= from < node_count, 0 <= to < node_count

  (if set[from] { current } else { 0 }) - (if set[to] { current } else { 0 })
}

// The current that's fed into a set of nodes.
pub spec fn fed(rows: Rows, set: Nodes) -> Int { total(column_of(rows, node_count), set) }

// The nodes from `first` on are joined by plain conductances. Each earlier node's voltage is
// a weighted average of theirs and 0 V, plus its own share of what's fed in.
pub spec fn is_network(rows: Rows, scale: Int, first: Int) -> Bool {
  require 0 <= first <= node_count

  scale > 0
    and (every row in 0..node_count {
      sum = total(vector_of(rows[row]), nodes_from(first))
      if row < first { sum >= -scale } else { sum == 0 }
    })
    and (every row in 0..node_count {
      every column in first..node_count {
        (row == column or rows[row][column] <= 0)
          and (row < first or rows[row][column] == rows[column][row])
      }
    })
}

// No conductance leads out of the set.
pub spec fn is_cut_off(rows: Rows, first: Int, set: Nodes) -> Bool {
  require 0 <= first <= node_count

  every inside in first..node_count {
    every outside in first..node_count {
      if set[inside] and not set[outside] { rows[inside][outside] == 0 }
    }
  }
}

pub spec fn is_fed_fairly(rows: Rows, first: Int, set: Nodes, most: Int) -> Bool {
  require 0 <= first <= node_count

  -most <= fed(rows, set) <= most and (if is_cut_off(rows, first, set) { fed(rows, set) == 0 })
}

// No set of nodes is fed more than `most`, or a current that has nowhere to go.
pub spec fn has_fair_feeds(rows: Rows, first: Int, most: Int) -> Bool {
  opaque

  require 0 <= first <= node_count

  every set: Nodes {
    if (every node in 0..first { not set[node] }) { is_fed_fairly(rows, first, set, most) }
  }
}

// What Bareiss divides by the scale.
pub spec fn crossed(rows: Rows, node: Int, row: Int, column: Int) -> Int {
  require 0 <= node < node_count, 0 <= row < node_count, 0 <= column <= node_count

  rows[node][node] * rows[row][column] - rows[row][node] * rows[node][column]
}

// `next` is what's left when `node` is taken out, with nothing rounded.
pub spec fn is_step(rows: Rows, scale: Int, node: Int, next: Rows) -> Bool {
  require 0 <= node < node_count

  rows[node][node] > 0
    and (every row in 0..node_count {
      every column in node + 1..=node_count {
        if row == node {
          next[row][column] == rows[row][column]
        } else {
          scale * next[row][column] == crossed(rows, node, row, column)
        }
      }
    })
}

proof fn total_of_mixture(set: Nodes, s: Int, y: Vector, p: Int, x: Vector, q: Int, f: Vector) {
  require every i in 0..node_count {
    if set[i] { s * y.at(i) == p * x.at(i) - q * f.at(i) }
  }

  claim s * total(y, set) == p * total(x, set) - q * total(f, set)
}

pub proof fn step_leaves_a_network(rows: Rows, scale: Int, node: Int, next: Rows) {
  require 0 <= node < node_count, is_network(rows, scale, node), is_step(rows, scale, node, next)
  claim is_network(next, rows[node][node], node + 1)

  prove every row in 0..node_count {
    sum = total(vector_of(next[row]), nodes_from(node + 1))
    if row <= node { sum >= -rows[node][node] } else { sum == 0 }
  } by {
    step_keeps_a_rows_sum(rows, scale, node, next, row)
  }

  prove every row in 0..node_count {
    every column in node + 1..node_count {
      (row == column or next[row][column] <= 0)
        and (row <= node or next[row][column] == next[column][row])
    }
  } by {
    step_keeps_a_conductance(rows, scale, node, next, row, column)
  }
}

proof fn step_keeps_a_rows_sum(rows: Rows, scale: Int, node: Int, next: Rows, row: Int) {
  require 0 <= node < node_count, is_network(rows, scale, node), is_step(rows, scale, node, next)
  require 0 <= row < node_count

  spec sum = total(vector_of(next[row]), nodes_from(node + 1))
  claim if row <= node { sum >= -rows[node][node] } else { sum == 0 }

  (own, pivots) = (vector_of(rows[row]), vector_of(rows[node]))
  later = nodes_from(node + 1)
  prove total(own, nodes_from(node)) == rows[row][node] + total(own, later)
  if row != node {
    total_of_mixture(
      later,
      scale,
      vector_of(next[row]),
      rows[node][node],
      own,
      rows[row][node],
      pivots,
    )
    prove scale * sum == rows[node][node] * total(own, nodes_from(node))
  }
}

// Two nodes end up joined if they were already, or if both were joined to the one that has gone.
proof fn step_keeps_a_conductance(
  rows: Rows,
  scale: Int,
  node: Int,
  next: Rows,
  row: Int,
  column: Int,
) {
  require 0 <= node < node_count, is_network(rows, scale, node), is_step(rows, scale, node, next)
  require 0 <= row < node_count, node < column < node_count
  claim row == column or next[row][column] <= 0
  claim row <= node or next[row][column] == next[column][row]
  claim if row > node and row != column and next[row][column] == 0 {
    rows[row][column] == 0 and (rows[row][node] == 0 or rows[node][column] == 0)
  }
}

pub proof fn step_keeps_feeds_fair(rows: Rows, scale: Int, node: Int, next: Rows, most: Int) {
  require 0 <= node < node_count, is_network(rows, scale, node), is_step(rows, scale, node, next)
  require has_fair_feeds(rows, node, most * scale)
  claim has_fair_feeds(next, node + 1, most * rows[node][node])

  prove every set: Nodes {
    if (every gone in 0..node + 1 { not set[gone] }) {
      is_fed_fairly(next, node + 1, set, most * rows[node][node])
    }
  } by {
    step_shares_a_feed(rows, scale, node, next, set, most)
  }
}

pub proof fn feed_is_fair(rows: Rows, first: Int, set: Nodes, most: Int) {
  require 0 <= first <= node_count,
    has_fair_feeds(rows, first, most),
    every node in 0..first { not set[node] }
  claim is_fed_fairly(rows, first, set, most)
}

pub spec fn including(set: Nodes, node: Int) -> Nodes {
  claim every other in 0..node_count { result[other] == (set[other] or other == node) }

  [
    set[0] or node == 0,
    set[1] or node == 1,
    set[2] or node == 2,
    set[3] or node == 3,
    set[4] or node == 4,
  ]
}

// The node's feed goes to its neighbors. So a set's new feed is between its old one and that of the
// set with the node in it.
proof fn step_shares_a_feed(rows: Rows, scale: Int, node: Int, next: Rows, set: Nodes, most: Int) {
  require 0 <= node < node_count, is_network(rows, scale, node), is_step(rows, scale, node, next)
  require every gone in 0..node + 1 { not set[gone] }
  require is_fed_fairly(rows, node, set, most * scale)
  require is_fed_fairly(rows, node, including(set, node), most * scale)
  claim is_fed_fairly(next, node + 1, set, most * rows[node][node])

  (pivot, share) = (rows[node][node], -total(column_of(rows, node), set))
  (without, within) = (fed(rows, set), fed(rows, including(set, node)))
  share_of_a_set(rows, scale, node, set)
  total_of_mixture(
    set,
    scale,
    column_of(next, node_count),
    pivot,
    column_of(rows, node_count),
    rows[node][node_count],
    column_of(rows, node),
  )
  weighted_average(scale, fed(next, set), pivot, share, without, within, most)
  if is_cut_off(next, node + 1, set) { step_cuts_nothing_off(rows, scale, node, next, set) }
}

proof fn share_of_a_set(rows: Rows, scale: Int, node: Int, set: Nodes) {
  require 0 <= node < node_count, is_network(rows, scale, node)
  require every gone in 0..node + 1 { not set[gone] }

  spec share = -total(column_of(rows, node), set)
  claim 0 <= share <= rows[node][node]
  claim if is_cut_off(rows, node, set) { share == 0 }
  claim if is_cut_off(rows, node, including(set, node)) { share == rows[node][node] }
}

proof fn step_cuts_nothing_off(rows: Rows, scale: Int, node: Int, next: Rows, set: Nodes) {
  require 0 <= node < node_count, is_network(rows, scale, node), is_step(rows, scale, node, next)
  require not set[node], is_cut_off(next, node + 1, set)
  claim is_cut_off(rows, node, set) or is_cut_off(rows, node, including(set, node))

  prove every inside in node + 1..node_count {
    every outside in node + 1..node_count {
      if set[inside] and not set[outside] {
        rows[inside][outside] == 0 and (rows[inside][node] == 0 or rows[node][outside] == 0)
      }
    }
  }
}

proof fn weighted_average(scale: Int, y: Int, whole: Int, share: Int, u: Int, v: Int, most: Int) {
  require scale > 0, 0 <= share <= whole, scale * y == whole * u + share * (v - u)
  require -most * scale <= u <= most * scale, -most * scale <= v <= most * scale
  claim -most * whole <= y <= most * whole
  claim if (share == 0 and u == 0) or (share == whole and v == 0) { y == 0 }
}
