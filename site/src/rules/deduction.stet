// What can be worked out from the readings alone. Nothing here sees inside the tin.
import ./circuit { Circuit }
import ./fraction { Fraction }
import ./hookup { Hookup, useful_hookups }
import ./judge { first_difference }
import ./solver { reading }

pub data Measurement { hookup: Hookup, milliamps: Fraction }

pub fn explains(circuit: Circuit, measurement: Measurement) -> Bool {
  reading(circuit, measurement.hookup) == measurement.milliamps
}

// The suspects explain every measurement. `counts` says how many were left after each.
pub data Deduction { suspects: List<Circuit>, counts: List<Int> }

pub fn deduce(take circuits: List<Circuit>, measurements: [Measurement]) -> Deduction {
  claim result.counts.size == measurements.size
  claim every circuit: Circuit {
    result.suspects.has(circuit)
      == (circuits.has(circuit) and (every taken in measurements { explains(circuit, taken) }))
  }

  var suspects = circuits, counts = List<Int>()
  for measurement in measurements {
    suspects.retain(suspect => explains(suspect, measurement))
    counts.push(suspects.size)
  }

  Deduction { suspects, counts }
}

// Whether the suspects all behave alike, so that there's nothing more to measure.
pub fn is_settled(suspects: [Circuit]) -> Bool { disagreement(suspects) is none }

fn disagreement(suspects: [Circuit]) -> Hookup? {
  first = try suspects.first()
  for other in suspects[1..] {
    if first_difference(first, other, useful_hookups) is some(hookup) { return hookup }
  }

  none
}

// Trying every hookup on thousands of suspects would stall the page.
const sample_size = 150

// The hookup that can be expected to leave the fewest suspects, or none if they're settled.
pub fn most_telling(suspects: [Circuit]) -> Hookup? {
  // This one wins a tie, so the answer rules out a suspect even if the sample are all alike.
  fallback = try disagreement(suspects)
  size = min(suspects.size, sample_size)
  sample = List.filled_by(size, index => suspects[index * suspects.size / size])
  ([fallback] + useful_hookups).min_by(hookup => confusion(sample, hookup))
}

// Counts the pairs of suspects that a hookup can't tell apart.
fn confusion(suspects: [Circuit], hookup: Hookup) -> Int {
  var counts = Map<Fraction, Int>()
  for suspect in suspects { counts.get_or_insert(reading(suspect, hookup), 0) += 1 }
  counts.values().sum(count => count * count)
}
