// Solves a network of plain conductances, in whole numbers.
import ./circuit { node_count }

// Row n is Kirchhoff's law for node n. Its last column is the current that's fed in there.
pub type Equations { rows: [[Int; node_count + 1]; node_count] }

// Each voltage is a fraction, with `scale` as its denominator.
pub data Solution { scale: Int, volts: [Int; node_count] }

pub fn Equations.new() -> Equations { Equations { rows: [[0; node_count + 1]; node_count] } }

pub fn Equations.connect(edit self, a: Int, b: Int, conductance: Int) {
  @rows[a][a] += conductance
  @rows[b][b] += conductance
  @rows[a][b] -= conductance
  @rows[b][a] -= conductance
}

pub fn Equations.feed(edit self, into: Int, out_of: Int, current: Int) {
  @rows[into][node_count] += current
  @rows[out_of][node_count] -= current
}

// This is Bareiss's elimination, in which every division is exact. The last node of each connected
// piece has no pivot, and is left at 0 V.
pub fn Equations.solve(edit self) -> Solution {
  var scale = 1
  for node in 0..node_count {
    pivot = @rows[node][node]
    if pivot == 0 { continue }
    for row in 0..node_count {
      if row == node { continue }
      factor = @rows[row][node]
      for column in node + 1..=node_count {
        @rows[row][column] = (pivot * @rows[row][column] - factor * @rows[node][column]) / scale
      }
    }

    scale = pivot
  }

  var volts = [0; node_count]
  for node in 0..node_count { volts[node] = @rows[node][node_count] }
  Solution { scale, volts }
}
