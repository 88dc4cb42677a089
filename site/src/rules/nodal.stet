// Solves a network of plain conductances, in whole numbers.
import ./circuit { node_count }
import ./cuts { Nodes }
import ./proofs/building { carried, conducts_at_most, is_fed_at_most }
import ./proofs/elimination {
  column_of, crossed, fed, is_cut_off, is_network, is_step, out_of, step_leaves_a_network,
  vector_of,
}
import ./proofs/matrix { identity }
import ./proofs/stage { Limits, is_exact, is_small }

// Numbers up to this can be added with no risk of overflow.
const roomy = 1 << 60

// Row n is Kirchhoff's law for node n. Its last column is the current that's fed in there.
pub type Rows = [[Int; node_count + 1]; node_count]

pub type Equations { pub readonly rows: Rows }

// Each voltage is a fraction, with `scale` as its denominator.
pub data Solution { scale: Int, volts: [Int; node_count] }

pub fn Equations.new() -> Equations {
  claim every set: Nodes {
    every volts: [Int; node_count] { carried(result.rows, volts, set) == 0 }
  }

  Equations { rows: [[0; node_count + 1]; node_count] }
}

pub fn Equations.connect(edit self, a: Int, b: Int, conductance: Int) {
  spec before = old @rows
  proved require 0 <= a < node_count, 0 <= b < node_count, 0 < conductance <= roomy
  proved require is_network(before, 1, 0), conducts_at_most(before, roomy)
  claim never panics
  claim is_network(@rows, 1, 0)
  claim every node in 0..node_count {
    @rows[node][node] <= before[node][node] + conductance
      and @rows[node][node_count] == before[node][node_count]
  }

  claim every set: Nodes { fed(@rows, set) == fed(before, set) }
  claim every set: Nodes {
    if is_cut_off(@rows, 0, set) { is_cut_off(before, 0, set) and set[a] == set[b] }
  }

  claim every set: Nodes {
    every volts: [Int; node_count] {
      carried(@rows, volts, set)
        == carried(before, volts, set) + out_of(set, a, b, conductance * (volts[a] - volts[b]))
    }
  }

  @rows[a][a] += conductance
  @rows[b][b] += conductance
  @rows[a][b] -= conductance
  @rows[b][a] -= conductance
  proof building.connecting(before, @rows, a, b, conductance)
}

pub fn Equations.feed(edit self, into: Int, from: Int, current: Int) {
  spec before = old @rows
  proved require 0 <= into < node_count, 0 <= from < node_count, -roomy <= current <= roomy
  proved require is_network(before, 1, 0), is_fed_at_most(before, roomy)
  claim never panics
  claim is_network(@rows, 1, 0)
  claim every node in 0..node_count {
    @rows[node][node] == before[node][node]
      and (@rows[node][node_count] - before[node][node_count]).abs() <= current.abs()
  }

  claim every set: Nodes {
    fed(@rows, set) == fed(before, set) + out_of(set, into, from, current)
  }

  claim every set: Nodes { is_cut_off(@rows, 0, set) == is_cut_off(before, 0, set) }
  claim every set: Nodes {
    every volts: [Int; node_count] { carried(@rows, volts, set) == carried(before, volts, set) }
  }

  @rows[into][node_count] += current
  @rows[from][node_count] -= current
  proof building.feeding(before, @rows, into, from, current)
}

// This is Bareiss's elimination, in which every division is exact. The last node of each connected
// piece has no pivot, and is left at 0 V.
pub fn Equations.solve(edit self, limits: ProofOnly<Limits>) -> Solution {
  spec given = old @rows
  proved require is_network(given, 1, 0), is_small(given, 1, 0, limits)
  claim never panics
  spec most_volts = node_count * limits.feed * limits.conductance * limits.scale_at(4)
  claim 0 < result.scale <= limits.scale_at(4)
  claim every volts in result.volts { -most_volts <= volts <= most_volts }

  claim every set: Nodes {
    carried(given, result.volts, set) == result.scale * fed(given, set)
  }

  var scale = 1
  spec var basis = identity()
  for node in 0..node_count {
    // What's left is a smaller network, its numbers can't overflow, and nothing has been rounded.
    invariant is_network(@rows, scale, node), is_small(@rows, scale, node, limits)
    invariant is_exact(given, basis, @rows, scale, node)

    pivot = @rows[node][node]
    proof if pivot == 0 { stage.skipping_is_safe(@rows, scale, node, limits) }
    if pivot == 0 { continue }
    spec before = @rows
    proof stage.step_is_safe(given, basis, before, scale, node, limits)
    @eliminate(node, scale)
    proof {
      step_leaves_a_network(before, scale, node, @rows)
      stage.step_stays_small(before, scale, node, @rows, limits)
      stage.step_stays_exact(given, basis, before, scale, node, @rows)
    }

    spec basis = basis.with_column(node, column_of(given, node))
    scale = pivot
  }

  var volts = [0; node_count]
  for node in 0..node_count { volts[node] = @rows[node][node_count] }
  proof stage.last_stage_is_solved(given, basis, @rows, scale)
  prove vector_of(volts) == column_of(@rows, node_count)
  prove every set: Nodes { carried(given, volts, set) == scale * fed(given, set) } by {
    building.solution_balances(given, volts, scale, set)
  }

  Solution { scale, volts }
}

// Takes one node's voltage out of every other row.
fn Equations.eliminate(edit self, node: Int, scale: Int) {
  spec before = old @rows
  proved require 0 <= node < node_count, stage.can_step(before, scale, node)
  claim never panics
  claim is_step(before, scale, node, @rows)

  pivot = @rows[node][node]
  for row in 0..node_count {
    invariant every r in 0..node_count {
      every c in node..=node_count {
        if r < row and r != node and c > node {
          @rows[r][c] == crossed(before, node, r, c) / scale
        } else {
          @rows[r][c] == before[r][c]
        }
      }
    }

    if row == node { continue }
    factor = @rows[row][node]
    for column in node + 1..node_count + 1 {
      invariant every r in 0..node_count {
        every c in node..=node_count {
          if (r < row or (r == row and c < column)) and r != node and c > node {
            @rows[r][c] == crossed(before, node, r, c) / scale
          } else {
            @rows[r][c] == before[r][c]
          }
        }
      }

      @rows[row][column] = (pivot * @rows[row][column] - factor * @rows[node][column]) / scale
    }
  }
}
