// What can be worked out from the readings alone. Nothing here sees inside the tin.
import ./circuit { Circuit }
import ./fraction { Fraction, have_same_value }
import ./hookup { Hookup, useful_hookups }
import ./judge { behave_alike, first_difference, judge }
import ./proofs/alike { useful_hookups_stand_for_all }
import ./solver { reading }

pub data Measurement { hookup: Hookup, milliamps: Fraction }

pub fn explains(circuit: Circuit, measurement: Measurement) -> Bool {
  claim result == have_same_value(reading(circuit, measurement.hookup), measurement.milliamps)

  reading(circuit, measurement.hookup) == measurement.milliamps
}

// The suspects explain every measurement. `counts` says how many were left after each.
pub data Deduction { suspects: List<Circuit>, counts: List<Int> }

spec fn fitting(circuits: [Circuit], measurements: [Measurement]) -> [Circuit] {
  circuits.filter(circuit => explains_all(circuit, measurements))
}

spec fn explains_all(circuit: Circuit, measurements: [Measurement]) -> Bool {
  every taken in measurements { explains(circuit, taken) }
}

pub fn deduce(take circuits: List<Circuit>, measurements: [Measurement]) -> Deduction {
  claim result.counts.size == measurements.size
  claim every circuit: Circuit {
    result.suspects.has(circuit)
      == (circuits.has(circuit) and (every taken in measurements { explains(circuit, taken) }))
  }

  claim result.suspects == fitting(circuits, measurements)
  claim every i, count in result.counts { count == fitting(circuits, measurements[..=i]).size }

  var suspects = circuits, counts = List<Int>()
  for done, measurement in measurements {
    invariant suspects == fitting(old circuits, measurements[..done])

    proof one_more_fits(old circuits, measurements, done)
    suspects.retain(suspect => explains(suspect, measurement))
    counts.push(suspects.size)
  }

  Deduction { suspects, counts }
}

proof fn one_more_fits(circuits: [Circuit], measurements: [Measurement], done: Size) {
  require done < measurements.size
  claim fitting(circuits, measurements[..=done])
    == fitting(circuits, measurements[..done]).filter(it => explains(it, measurements[done]))

  if circuits.size > 0 {
    one_more_fits(circuits[..circuits.size - 1], measurements, done)
  }
}

// Whether the suspects all behave alike, so that there's nothing more to measure.
pub fn is_settled(suspects: [Circuit]) -> Bool {
  claim result == all_behave_alike(suspects)

  disagreement(suspects) is none
}

spec fn all_behave_alike(suspects: [Circuit]) -> Bool {
  every a in suspects {
    every b in suspects { behave_alike(a, b) }
  }
}

// Nobody who's told that they have enough readings, and draws a listed circuit that explains them,
// is judged wrong. The list need only have circuits that behave like the tin and the drawing.
pub proof fn enough_is_enough(
  listed: List<Circuit>,
  notebook: [Measurement],
  contents: Circuit,
  drawing: Circuit,
) {
  require listed.any(it => behave_alike(it, contents)), explains_all(contents, notebook)
  require listed.any(it => behave_alike(it, drawing)), explains_all(drawing, notebook)
  claim if deduce(listed, notebook) returns deduced and is_settled(deduced.suspects) {
    judge(contents, drawing) == :accepted
  }
}

fn disagreement(suspects: [Circuit]) -> Hookup? {
  claim (result is none) == all_behave_alike(suspects)

  first = try suspects.first()
  for other in suspects[1..] {
    proof useful_hookups_stand_for_all(first, other)
    if first_difference(first, other, useful_hookups) is some(hookup) { return hookup }
  }

  none
}

// Trying every hookup on thousands of suspects would stall the page.
const sample_size = 150

// The hookup that can be expected to leave the fewest suspects, or none if they're settled.
pub fn most_telling(suspects: [Circuit]) -> Hookup? {
  claim (result is none) == all_behave_alike(suspects)

  // This one wins a tie, so the answer rules out a suspect even if the sample are all alike.
  fallback = try disagreement(suspects)
  size = min(suspects.size, sample_size)
  sample = List.filled_by(size, index => suspects[index * suspects.size / size])
  ([fallback] + useful_hookups).min_by(hookup => confusion(sample, hookup))
}

// Counts the pairs of suspects that a hookup can't tell apart.
fn confusion(suspects: [Circuit], hookup: Hookup) -> Int {
  var counts = Map<Fraction, Int>()
  for suspect in suspects { counts.get_or_insert(reading(suspect, hookup), 0) += 1 }
  counts.values().sum(count => count * count)
}
