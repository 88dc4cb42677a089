import ./samples { samples }
import ./solver { reading }
import ./sum { Joining, Source }
import ./wiring { diode, resistor, reversed_diode, wire, wired }

const a_to_b = Hookup { red: :a, black: :b }

fn sum_text(sum: Sum) -> Text {
  match sum {
    :no_path => "no path"
    :no_resistor => "no resistor"
    :bridge(red_volts, kilohms) => "bridge: {red_volts.text()} V, {kilohms.text()}"
    :steps(steps, whole) => steps
        .map(step => {
          "{step.one.kilohms().text()} {step.joining.name} {step.other.kilohms().text()}, "
        })
        .join("")
      + whole.kilohms().text()
  }
}

fn summed(branches: [Branch]) -> Text { sum_text(working_of(wired(branches), a_to_b).sum) }

test "there are no steps with no path, no resistor in the way, or just one" {
  expect summed([resistor(:ac, 2)]) == "no path"
  expect summed([wire(:ab), resistor(:ac, 2), resistor(:bc, 3)]) == "no resistor"
  expect summed([resistor(:ab, 2), resistor(:ac, 3)]) == "2"
}

test "a bridge has no steps, even if some could be taken" {
  arms = [resistor(:ac, 1), resistor(:bc, 2), resistor(:ad, 2), resistor(:bd, 1)]
  expect summed(arms + [resistor(:cd, 1)]) == "bridge: 7 V, 7/5"
  expect summed(arms + [resistor(:c_tag, 1), resistor(:d_tag, 1)]) == "bridge: 120/17 V, 10/7"
}

test "across a balanced bridge, an idle wire joins its ends, but a resistor or a diode doesn't" {
  arms = [resistor(:ac, 1), resistor(:bc, 2), resistor(:ad, 3), resistor(:bd, 6)]
  expect summed(arms + [wire(:cd)]) == "1 parallel 3, 2 parallel 6, 3/4 series 3/2, 9/4"
  for idle in [resistor(:cd, 1), diode(:cd), reversed_diode(:cd)] {
    expect summed(arms + [idle]) == "1 series 2, 3 series 6, 3 parallel 9, 9/4"
  }
}

test "diodes that are shared join their ends" {
  ways = [diode(:ac), diode(:ad), wire(:cd), resistor(:bc, 3), resistor(:bd, 6)]
  expect summed(ways) == "3 parallel 6, 2"
}

test "the same parts give the same working, in whatever order they were drawn" (seed: u32) {
  for sample in samples(seed, 5) {
    one = working_of(sample.circuit, sample.hookup)
    other = working_of(wired(sample.circuit.branches.reversed()), sample.hookup)
    expect one.volts == other.volts and one.currents.all(it => other.currents.has(it))
    expect sum_text(one.sum) == sum_text(other.sum) and sources(one.sum) == sources(other.sum)
  }
}

fn sources(sum: Sum) -> List<Source> {
  :steps(steps, _) = sum else return []
  steps.flat_map(step => [step.one.source, step.other.source])
}

// The rest is a student with a pencil, who knows nothing of which way the current runs.
data Blob { source: Source, ends: List<Int>, kilohms: Fraction }

test "each step is one that a student could take, and the sum ends at the reading" (seed: u32) {
  for sample in samples(seed, 10) {
    working = working_of(sample.circuit, sample.hookup)
    joints = joints_of(working)
    clips = [joints[Int(sample.hookup.red)], joints[Int(sample.hookup.black)]]
    var blobs = blobs_of(working, joints)
    expect working.milliamps == reading(sample.circuit, sample.hookup)
    match working.sum {
      :no_path => expect working.milliamps == Fraction(0, 1)
      :no_resistor => expect working.milliamps == Fraction(12, 1) and blobs.is_empty()
      :bridge(red_volts, kilohms) => {
        expect blobs.size >= 5 and not can_finish(blobs, clips)
        expect working.volts[Int(sample.hookup.red)] == red_volts
        expect last_line(kilohms) == working.milliamps
      }
      :steps(steps, whole) => {
        for index, step in steps {
          one = blobs.first_where(it => it.source == step.one.source) else panic("not on hand")
          other = blobs.first_where(it => it.source == step.other.source) else panic("not on hand")
          blobs = stepped(blobs, one, other, step.joining, index + 1, clips) else panic("untrue")
          expect [step.one, step.other, step.together].map(it => it.kilohms())
            == [one.kilohms, other.kilohms, blobs[0].kilohms]
        }

        expect blobs.size == 1 and blobs[0].ends == clips.sorted()
        expect blobs[0].source == whole.source and blobs[0].kilohms == whole.kilohms()
        expect last_line(whole.kilohms()) == working.milliamps
      }
    }
  }
}

fn last_line(kilohms: Fraction) -> Fraction {
  Fraction(12 * kilohms.bottom, kilohms.bottom + kilohms.top)
}

fn joints_of(working: Working) -> List<Int> {
  var joints: List<Int> = [0, 1, 2, 3, 4]
  for Carried { branch, milliamps, .. } in working.currents {
    if branch.part == :wire or (branch.part == :diode and milliamps != Fraction(0, 1)) {
      (gone, kept) = (joints[Int(branch.place.start)], joints[Int(branch.place.end)])
      joints = joints.map(it => if it == gone { kept } else { it })
    }
  }

  joints
}

fn blobs_of(working: Working, joints: [Int]) -> List<Blob> {
  working.currents.filter(it => it.milliamps != Fraction(0, 1)).filter_map(it => {
    :resistor(kilohms) = it.branch.part else return none
    place = it.branch.place
    ends = [joints[Int(place.start)], joints[Int(place.end)]].sorted()
    Blob { source: :resistor(place), ends, kilohms: Fraction(kilohms, 1) }
  })
}

// Returns none if the two aren't joined like that. The result comes first.
fn stepped(
  blobs: [Blob],
  one: Blob,
  other: Blob,
  joining: Joining,
  number: Int,
  clips: [Int],
) -> List<Blob>? {
  rest = blobs.filter(it => it != one and it != other)
  (a, b) = (one.kilohms, other.kilohms)
  crossed = a.top * b.bottom + b.top * a.bottom
  if one == other or (one.ends == other.ends) != (joining == :parallel) { return none }
  if joining == :parallel {
    return [Blob { ..one, source: :step(number), kilohms: Fraction(a.top * b.top, crossed) }] + rest
  }

  middle = try one.ends.first_where(end => other.ends.has(end))
  if clips.has(middle) or rest.any(it => it.ends.has(middle)) { return none }
  ends = (one.ends + other.ends).filter(end => end != middle).sorted()
  [Blob { source: :step(number), ends, kilohms: Fraction(crossed, a.bottom * b.bottom) }] + rest
}

// It tries the steps in every order.
fn can_finish(blobs: [Blob], clips: [Int]) -> Bool {
  for index, one in blobs {
    for other in blobs[..index] {
      for joining in Joining.all {
        fewer = stepped(blobs, one, other, joining, blobs.size, clips) else continue
        if can_finish(fewer, clips) { return true }
      }
    }
  }

  blobs.size == 1
}
