// The invariant of nodal's elimination. At each stage the rows are a network, nothing has been
// rounded, and the numbers are too small to overflow. None of this runs.
import ../circuit { node_count }
import ../cuts { Nodes }
import ../nodal { Rows }
import ./elimination {
  column_of, crossed, feed_is_fair, has_fair_feeds, including, is_fed_fairly, is_network, is_step,
  nodes_from, step_keeps_feeds_fair,
}
import ./matrix { Matrix, Vector, exchange }

// The most conductance at any node, and the most current that's fed into any set of nodes.
pub spec data Limits { conductance: Int, feed: Int }

// The most that the scale can be after this many pivots.
pub spec fn Limits.scale_at(self, stage: Int) -> Int {
  require @conductance >= 1
  claim result >= 1

  if stage <= 0 { 1 } else { @conductance * @scale_at(stage - 1) }
}

// The same for the last column of a row that's done, which ends up as its node's volts.
pub spec fn Limits.volts_at(self, stage: Int) -> Int {
  require @conductance >= 1

  stage * @feed * @scale_at(stage)
}

// The largest product comes with the fourth pivot, and there's never a fifth.
pub spec fn Limits.are_safe(self) -> Bool {
  1 <= @conductance <= @feed and 4 * @scale_at(4) * (@feed * @scale_at(3)) <= Int.max_value()
}

pub spec fn is_small(rows: Rows, scale: Int, first: Int, limits: Limits) -> Bool {
  require 0 <= first <= node_count

  limits.are_safe()
    and scale <= limits.scale_at(min(first, 4))
    and has_fair_feeds(rows, first, limits.feed * scale)
    and (every row in first..node_count { rows[row][row] <= limits.conductance * scale })
    and (every row in 0..first {
      -limits.volts_at(first) <= rows[row][node_count] <= limits.volts_at(first)
    })
}

// The basis starts as the identity, and takes in each pivot's column of the given rows.
pub spec fn is_exact(given: Rows, basis: Matrix, rows: Rows, scale: Int, first: Int) -> Bool {
  require 0 <= first <= node_count

  scale == basis.determinant()
    and (every column in first..=node_count {
      basis.expresses(column_of(given, column), column_of(rows, column))
    })
    and (every node in 0..first {
      basis.column(node) == column_of(given, node)
        or (every column in first..=node_count { rows[node][column] == 0 })
    })
}

proof fn pivot_is_largest(rows: Rows, scale: Int, node: Int, limits: Limits, row: Int) {
  require 0 <= node < node_count, is_network(rows, scale, node), is_small(rows, scale, node, limits)
  require 0 <= row < node_count

  spec most = if row < node { scale } else { rows[row][row] }
  claim every column in node..node_count { -most <= rows[row][column] <= most }
  claim if row >= node {
    -limits.feed * scale <= rows[row][node_count] <= limits.feed * scale
  }

  claim if most == 0 { rows[row][node_count] == 0 }

  if row >= node {
    feed_is_fair(rows, node, including(nodes_from(node_count), row), limits.feed * scale)
  }
}

// A node with no pivot is joined to none of the rest, and is fed nothing.
pub proof fn skipping_is_safe(rows: Rows, scale: Int, node: Int, limits: Limits) {
  require 0 <= node < node_count, is_network(rows, scale, node), is_small(rows, scale, node, limits)
  require rows[node][node] == 0
  claim is_network(rows, scale, node + 1), is_small(rows, scale, node + 1, limits)
  claim every column in node..=node_count { rows[node][column] == 0 }

  pivot_is_largest(rows, scale, node, limits, node)
  prove every set: Nodes {
    if (every gone in 0..node + 1 { not set[gone] }) {
      is_fed_fairly(rows, node + 1, set, limits.feed * scale)
    }
  }
}

proof fn limits_grow(limits: Limits, stage: Int, later: Int) {
  require limits.conductance >= 1, limits.feed >= 0, 0 <= stage <= later
  decreases later
  claim limits.scale_at(stage) <= limits.scale_at(later)
  claim limits.volts_at(stage) <= limits.volts_at(later)

  if stage < later { limits_grow(limits, stage, later - 1) }
}

proof fn product_is_bounded(x: Int, most_x: Int, y: Int, most_y: Int) {
  require -most_x <= x <= most_x, -most_y <= y <= most_y
  claim -most_x * most_y <= x * y <= most_x * most_y
}

spec fn fits(number: Int) -> Bool { -Int.max_value() <= number <= Int.max_value() }

proof fn products_fit(rows: Rows, scale: Int, node: Int, limits: Limits, row: Int, column: Int) {
  require 0 <= node < node_count, is_network(rows, scale, node), is_small(rows, scale, node, limits)
  require rows[node][node] != 0, 0 <= row < node_count, node < column <= node_count
  claim fits(rows[node][node] * rows[row][column]), fits(rows[row][node] * rows[node][column])
  claim fits(crossed(rows, node, row, column))

  (factor, entry) = (limits.scale_at(4), limits.feed * limits.scale_at(3))
  entry_is_small(rows, scale, node, limits, row, column)
  entry_is_small(rows, scale, node, limits, node, column)

  // The two products come to four times factor × entry, which `are_safe` allows for.
  product_is_bounded(rows[node][node], factor, rows[row][column], 3 * entry)
  product_is_bounded(rows[row][node], factor, rows[node][column], entry)
}

proof fn entry_is_small(rows: Rows, scale: Int, node: Int, limits: Limits, row: Int, column: Int) {
  require 0 <= node < node_count, is_network(rows, scale, node), is_small(rows, scale, node, limits)
  require rows[node][node] != 0, 0 <= row < node_count, node < column <= node_count

  spec entry = limits.feed * limits.scale_at(3)
  claim -limits.scale_at(4) <= rows[row][node] <= limits.scale_at(4)
  claim -3 * entry <= rows[row][column] <= 3 * entry
  claim if row >= node { -entry <= rows[row][column] <= entry }

  pivot_is_largest(rows, scale, node, limits, row)
  limits_grow(limits, node, 3)
  mul_monotonic(scale, limits.scale_at(3), limits.feed)
}

pub proof fn step_stays_small(rows: Rows, scale: Int, node: Int, next: Rows, limits: Limits) {
  require 0 <= node < node_count, is_network(rows, scale, node), is_small(rows, scale, node, limits)
  require is_step(rows, scale, node, next)
  claim is_small(next, rows[node][node], node + 1, limits)

  step_keeps_feeds_fair(rows, scale, node, next, limits.feed)
  prove every row in node + 1..node_count {
    next[row][row] <= limits.conductance * rows[node][node]
  } by {
    conductance_stays_small(rows, scale, node, next, limits.conductance, row)
  }

  most = limits.volts_at(node + 1)
  prove every row in 0..node + 1 { -most <= next[row][node_count] <= most } by {
    volts_stay_small(rows, scale, node, next, limits, row)
  }
}

proof fn conductance_stays_small(
  rows: Rows,
  scale: Int,
  node: Int,
  next: Rows,
  most: Int,
  row: Int,
) {
  require 0 <= node < row < node_count,
    is_network(rows, scale, node),
    is_step(rows, scale, node, next)
  require rows[row][row] <= most * scale
  claim next[row][row] <= most * rows[node][node]

  mul_monotonic(rows[row][row], most * scale, rows[node][node])
}

proof fn volts_stay_small(rows: Rows, scale: Int, node: Int, next: Rows, limits: Limits, row: Int) {
  require 0 <= row <= node <= 3, is_network(rows, scale, node), is_small(rows, scale, node, limits)
  require is_step(rows, scale, node, next)
  claim -limits.volts_at(node + 1) <= next[row][node_count] <= limits.volts_at(node + 1)

  pivot_is_largest(rows, scale, node, limits, node)
  volts_have_room(limits, node, scale)
  if row < node {
    prove scale * next[row][node_count] == crossed(rows, node, row, node_count)
    product_is_bounded(
      rows[node][node],
      limits.conductance * scale,
      rows[row][node_count],
      limits.volts_at(node),
    )
    product_is_bounded(rows[row][node], scale, rows[node][node_count], limits.feed * scale)
  }
}

proof fn volts_have_room(limits: Limits, stage: Int, scale: Int) {
  require 1 <= limits.conductance <= limits.feed, stage >= 0, scale <= limits.scale_at(stage)

  spec grown = limits.conductance * limits.volts_at(stage)
  claim 0 <= grown, grown + limits.feed * scale <= limits.volts_at(stage + 1)
}

// What Cramer's rule says that a column becomes.
spec fn next_column(given: Rows, basis: Matrix, node: Int, column: Int) -> Vector {
  require 0 <= node < column <= node_count

  basis.with_column(node, column_of(given, node)).solution(column_of(given, column))
}

proof fn division_is_exact(
  given: Rows,
  basis: Matrix,
  rows: Rows,
  scale: Int,
  node: Int,
  row: Int,
  column: Int,
) {
  require 0 <= node < column <= node_count, 0 <= row < node_count, row != node
  require is_exact(given, basis, rows, scale, node), scale > 0, rows[node][node] > 0
  claim scale * (crossed(rows, node, row, column) / scale) == crossed(rows, node, row, column)

  exchange(
    basis,
    node,
    column_of(given, node),
    column_of(rows, node),
    column_of(given, column),
    column_of(rows, column),
  )
  prove crossed(rows, node, row, column) == scale * next_column(given, basis, node, column).at(row)
}

// No product overflows, and no division leaves a remainder.
pub spec fn can_step(rows: Rows, scale: Int, node: Int) -> Bool {
  require 0 <= node < node_count

  scale > 0
    and rows[node][node] > 0
    and (every row in 0..node_count {
      every column in node + 1..=node_count {
        top = crossed(rows, node, row, column)
        fits(rows[node][node] * rows[row][column])
          and fits(rows[row][node] * rows[node][column])
          and fits(top)
          and scale * (top / scale) == top
      }
    })
}

pub proof fn step_is_safe(
  given: Rows,
  basis: Matrix,
  rows: Rows,
  scale: Int,
  node: Int,
  limits: Limits,
) {
  require 0 <= node < node_count, is_network(rows, scale, node), is_small(rows, scale, node, limits)
  require is_exact(given, basis, rows, scale, node), rows[node][node] != 0
  claim can_step(rows, scale, node)

  prove every row in 0..node_count {
    every column in node + 1..=node_count {
      top = crossed(rows, node, row, column)
      fits(rows[node][node] * rows[row][column])
        and fits(rows[row][node] * rows[node][column])
        and fits(top)
        and scale * (top / scale) == top
    }
  } by {
    products_fit(rows, scale, node, limits, row, column)
    if row != node {
      division_is_exact(given, basis, rows, scale, node, row, column)
    }
  }
}

pub proof fn step_stays_exact(
  given: Rows,
  basis: Matrix,
  rows: Rows,
  scale: Int,
  node: Int,
  next: Rows,
) {
  require 0 <= node < node_count, is_exact(given, basis, rows, scale, node), scale > 0
  require is_step(rows, scale, node, next)

  spec grown = basis.with_column(node, column_of(given, node))
  claim is_exact(given, grown, next, rows[node][node], node + 1)

  column_stays_exact(given, basis, rows, scale, node, next, node_count)
  prove every column in node + 1..=node_count {
    grown.expresses(column_of(given, column), column_of(next, column))
  } by {
    column_stays_exact(given, basis, rows, scale, node, next, column)
  }

  prove every skipped in 0..node {
    every column in node + 1..=node_count {
      if rows[skipped][node] == 0 and rows[skipped][column] == 0 { next[skipped][column] == 0 }
    }
  }
}

proof fn column_stays_exact(
  given: Rows,
  basis: Matrix,
  rows: Rows,
  scale: Int,
  node: Int,
  next: Rows,
  column: Int,
) {
  require 0 <= node < column <= node_count, is_exact(given, basis, rows, scale, node), scale > 0
  require is_step(rows, scale, node, next)

  spec grown = basis.with_column(node, column_of(given, node))
  claim grown.determinant() == rows[node][node]
  claim grown.expresses(column_of(given, column), column_of(next, column))

  exchange(
    basis,
    node,
    column_of(given, node),
    column_of(rows, node),
    column_of(given, column),
    column_of(rows, column),
  )
  solution = next_column(given, basis, node, column)
  prove every row in 0..node_count { next[row][column] == solution.at(row) } by {
    if row != node { prove scale * next[row][column] == scale * solution.at(row) }
  }
}

pub spec fn conductances(rows: Rows) -> Matrix {
  Matrix {
    a: column_of(rows, 0),
    b: column_of(rows, 1),
    c: column_of(rows, 2),
    d: column_of(rows, 3),
    e: column_of(rows, 4),
  }
}

// The basis lacks only the skipped nodes' columns, and those nodes are at 0 V.
pub proof fn last_stage_is_solved(given: Rows, basis: Matrix, rows: Rows, scale: Int) {
  require is_exact(given, basis, rows, scale, node_count)
  claim conductances(given).times(column_of(rows, node_count))
    == column_of(given, node_count).scaled(scale)

  matrix.unused_columns_are_ignored(basis, conductances(given), column_of(rows, node_count))
}
