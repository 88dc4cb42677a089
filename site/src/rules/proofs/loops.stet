// The solver sends no current round a loop. None of this runs.
import ../circuit { Branch, node_count }
import ../laws { Flow, Heights }
import ../physics { parts_follow_guess, runs_down }

// Resistors' currents run down the voltages, and links' currents run down `shares`.
pub proof fn has_no_loop(branches: [Branch], is_link: [Bool], flow: Flow, shares: Heights) {
  require parts_follow_guess(branches, is_link, flow)
  require every i in 0..branches.size {
    if is_link[i] {
      flow.currents[i] == shares[Int(branches[i].from())] - shares[Int(branches[i].to())]
    }
  }

  claim any heights: Heights { runs_down(heights, branches, flow.currents) }

  prove runs_down(ranked(flow.volts, shares), branches, flow.currents)
}

// Gives the nodes the heights from 0 to 4, in order of `first`, with ties settled by `second`.
pub spec fn ranked(first: Heights, second: Heights) -> Heights {
  opaque

  claim every a in 0..node_count { 0 <= result[a] < node_count }
  claim every a in 0..node_count {
    every b in 0..node_count { (result[a] < result[b]) == is_below(first, second, a, b) }
  }

  [
    rank(first, second, 0),
    rank(first, second, 1),
    rank(first, second, 2),
    rank(first, second, 3),
    rank(first, second, 4),
  ]
}

spec fn rank(first: Heights, second: Heights, node: Int) -> Int {
  require 0 <= node < node_count

  (if is_below(first, second, 0, node) { 1 } else { 0 })
    + (if is_below(first, second, 1, node) { 1 } else { 0 })
    + (if is_below(first, second, 2, node) { 1 } else { 0 })
    + (if is_below(first, second, 3, node) { 1 } else { 0 })
    + (if is_below(first, second, 4, node) { 1 } else { 0 })
}

pub spec fn is_below(first: Heights, second: Heights, a: Int, b: Int) -> Bool {
  require 0 <= a < node_count, 0 <= b < node_count

  if first[a] != first[b] { return first[a] < first[b] }
  if second[a] != second[b] { second[a] < second[b] } else { a < b }
}
