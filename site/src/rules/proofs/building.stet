// What nodal's equations mean, and how each conductance and feed changes that. None of this runs.
import ../circuit { node_count }
import ../cuts { Nodes }
import ../nodal { Rows }
import ./elimination { column_of, fed, is_cut_off, is_network, out_of, total, vector_of }
import ./matrix { Vector }
import ./stage { conductances }

// The current that the conductances carry out of a set of nodes.
pub spec fn carried(rows: Rows, volts: [Int; node_count], set: Nodes) -> Int {
  opaque

  total(conductances(rows).times(vector_of(volts)), set)
}

pub spec fn conducts_at_most(rows: Rows, most: Int) -> Bool {
  every node in 0..node_count { rows[node][node] <= most }
}

pub spec fn is_fed_at_most(rows: Rows, most: Int) -> Bool {
  every node in 0..node_count { -most <= rows[node][node_count] <= most }
}

// The amount, if the node is `a`, and its opposite if it's `b`.
spec fn signed(node: Int, a: Int, b: Int, amount: Int) -> Int {
  (if node == a { amount } else { 0 }) - (if node == b { amount } else { 0 })
}

pub spec fn is_connected(before: Rows, rows: Rows, a: Int, b: Int, conductance: Int) -> Bool {
  0 <= a < node_count
    and 0 <= b < node_count
    and (every row in 0..node_count {
      every column in 0..=node_count {
        rows[row][column]
          == before[row][column] + signed(row, a, b, signed(column, a, b, conductance))
      }
    })
}

pub proof fn connecting(before: Rows, rows: Rows, a: Int, b: Int, conductance: Int) {
  require is_connected(before, rows, a, b, conductance), conductance > 0, is_network(before, 1, 0)
  claim is_network(rows, 1, 0)
  claim column_of(rows, node_count) == column_of(before, node_count)
  claim every set: Nodes {
    if is_cut_off(rows, 0, set) { is_cut_off(before, 0, set) and set[a] == set[b] }
  }

  claim every set: Nodes {
    every volts: [Int; node_count] {
      carried(rows, volts, set)
        == carried(before, volts, set) + out_of(set, a, b, conductance * (volts[a] - volts[b]))
    }
  } by {
    carries_more(before, rows, a, b, conductance, volts, set)
  }
}

proof fn carries_more(
  before: Rows,
  rows: Rows,
  a: Int,
  b: Int,
  conductance: Int,
  volts: [Int; node_count],
  set: Nodes,
) {
  require is_connected(before, rows, a, b, conductance)

  spec current = conductance * (volts[a] - volts[b])
  claim carried(rows, volts, set) == carried(before, volts, set) + out_of(set, a, b, current)

  (now, earlier) =
    (conductances(rows).times(vector_of(volts)), conductances(before).times(vector_of(volts)))
  prove every node in 0..node_count {
    now.at(node) == earlier.at(node) + signed(node, a, b, current)
  } by {
    row_times_volts(rows, volts, node)
    row_times_volts(before, volts, node)
    row_carries_more(before[node], rows[node], a, b, signed(node, a, b, conductance), volts)
  }

  total_changes(earlier, now, a, b, current, set)
}

spec fn dot(row: [Int; node_count + 1], volts: [Int; node_count]) -> Int {
  opaque

  row[0] * volts[0] + row[1] * volts[1] + row[2] * volts[2] + row[3] * volts[3] + row[4] * volts[4]
}

proof fn row_times_volts(rows: Rows, volts: [Int; node_count], node: Int) {
  require 0 <= node < node_count
  claim conductances(rows).times(vector_of(volts)).at(node) == dot(rows[node], volts)
}

proof fn row_carries_more(
  before: [Int; node_count + 1],
  row: [Int; node_count + 1],
  a: Int,
  b: Int,
  amount: Int,
  volts: [Int; node_count],
) {
  require 0 <= a < node_count, 0 <= b < node_count
  require every column in 0..node_count {
    row[column] == before[column] + signed(column, a, b, amount)
  }

  claim dot(row, volts) == dot(before, volts) + amount * (volts[a] - volts[b])
}

proof fn total_changes(before: Vector, now: Vector, a: Int, b: Int, amount: Int, set: Nodes) {
  require 0 <= a < node_count, 0 <= b < node_count
  require every node in 0..node_count {
    now.at(node) == before.at(node) + signed(node, a, b, amount)
  }

  claim total(now, set) == total(before, set) + out_of(set, a, b, amount)

  matrix.equal_everywhere(
    now,
    vector_of([0, 1, 2, 3, 4].map(node => before.at(node) + signed(node, a, b, amount))),
  )
}

pub proof fn feeding(before: Rows, rows: Rows, into: Int, from: Int, current: Int) {
  require 0 <= into < node_count, 0 <= from < node_count, is_network(before, 1, 0)
  require every row in 0..node_count {
    every column in 0..node_count { rows[row][column] == before[row][column] }
  }

  require every row in 0..node_count {
    rows[row][node_count] == before[row][node_count] + signed(row, into, from, current)
  }

  claim is_network(rows, 1, 0), conductances(rows) == conductances(before)
  claim every set: Nodes {
    fed(rows, set) == fed(before, set) + out_of(set, into, from, current)
  } by {
    total_changes(
      column_of(before, node_count),
      column_of(rows, node_count),
      into,
      from,
      current,
      set,
    )
  }
}

pub proof fn solution_balances(rows: Rows, volts: [Int; node_count], scale: Int, set: Nodes) {
  require conductances(rows).times(vector_of(volts)) == column_of(rows, node_count).scaled(scale)
  claim carried(rows, volts, set) == scale * fed(rows, set)
}
