import ./wiring { diode, resistor, reversed_diode, wire, wired }
import ./hookup { useful_hookups }

const a_to_b = Hookup { red: :a, black: :b }

fn milliamps(branches: [Branch], hookup: Hookup = a_to_b) -> Text {
  reading(wired(branches), hookup).text()
}

test "nothing flows without a path, and a short is held to the battery's limit" {
  expect milliamps([]) == "0"
  expect milliamps([wire(:ac), resistor(:bd, 1)]) == "0"
  expect milliamps([wire(:ab)]) == "12"
  expect milliamps([wire(:ab)], hookup: Hookup { ..a_to_b, yellow: :ac, green: :bc }) == "12"
}

test "resistors add up in series, and share the current in parallel" {
  expect milliamps([resistor(:ab, 6)]) == "12/7"
  expect milliamps([resistor(:a_tag, 1), resistor(:b_tag, 3)]) == "12/5"

  // 2 kΩ beside 3 kΩ is 6/5 kΩ, and the battery adds another 1.
  pair = [resistor(:ab, 2), resistor(:ac, 3)]
  expect milliamps(pair) == "4"
  expect milliamps(pair, hookup: Hookup { ..a_to_b, green: :bc }) == "60/11"
}

test "a bridge is solved, though it's neither series nor parallel" {
  arms = [resistor(:ac, 1), resistor(:bc, 2), resistor(:ad, 2), resistor(:bd, 1)]

  // The textbook formula gives 7/5 kΩ.
  expect milliamps(arms + [resistor(:cd, 1)]) == "5"
}

test "a diode passes current one way" {
  path = [diode(:ac), resistor(:bc, 2)]
  expect milliamps(path) == "4"
  expect milliamps(path, hookup: a_to_b.reversed()) == "0"
  expect milliamps([diode(:a_tag), diode(:b_tag)]) == "0"
}

test "a rectifier feeds its load either way round" {
  rectifier = [diode(:ac), diode(:bc), reversed_diode(:ad), reversed_diode(:bd), resistor(:cd, 3)]
  expect milliamps(rectifier) == "3"
  expect milliamps(rectifier, hookup: a_to_b.reversed()) == "3"
  expect milliamps(rectifier, hookup: Hookup { red: :d, black: :c }) == "12"
}

test "hookups that are alike read the same" (branches: [Branch; 6], hookup: Hookup) {
  expected = match useful_hookups.first_where(it => it.is_like(hookup)) {
    some(useful) => milliamps(branches, hookup: useful)
    none => "12"
  }

  expect milliamps(branches, hookup: hookup) == expected
}

test "a circuit with a diode in every place is solved" (turns: [Bool; 10], hookup: Hookup) {
  branches = circuit.Place.all.map(place => {
    Branch { place, part: :diode, is_reversed: turns[Int(place)] }
  })

  expect milliamps(branches, hookup: hookup) is "0" | "12"
}

// The solver panics if no guess is lawful, or if a number overflows.
test "a crowded drawing is solved for every hookup" (parts: [(circuit.Part, Bool)?; 10]) {
  branches = circuit.Place.all.filter_map(place => {
    (part, is_reversed) = try parts[Int(place)]
    Branch { place, part, is_reversed }
  })

  for hookup in useful_hookups {
    expect 0.0 <= reading(wired(branches), hookup).roughly() <= 12.0
  }
}

test "readings agree with a simulation of nearly ideal parts" (
  branches: List<Branch>,
  hookup: Hookup,
) {
  tin = wired(branches)
  expect (reading(tin, hookup).roughly() - simulate_meter(tin, hookup)).abs() < 0.001
}

// This shares nothing with the solver or the laws. A wire is a tiny resistor, and a diode is a tiny
// or a huge one, which is switched until none is facing the wrong way.
fn simulate_meter(tin: Circuit, hookup: Hookup) -> F64 {
  branches = tin.branches + [hookup.yellow, hookup.green].filter_map(span => wire(try span))
  var is_on = List.filled(branches.size, false)
  loop {
    volts = simulate_volts(branches, is_on, hookup)
    var wrong: Int? = none
    for index, branch in reverse branches {
      drop = volts[Int(branch.from())] - volts[Int(branch.to())]

      // Without the margins, rounding would switch an idle diode back and forth for ever.
      is_wrong = if is_on[index] { drop < -5e-9 } else { drop > 5e-4 }
      if branch.part == :diode and is_wrong { wrong = index }
    }

    flipped = wrong else return 12.0 - volts[Int(hookup.red)]
    is_on[flipped] = not is_on[flipped]
  }
}

fn simulate_volts(branches: [Branch], is_on: [Bool], hookup: Hookup) -> List<F64> {
  (closed, leak) = (1e5, 1e-6)
  var rows = [[0.0; 6]; 5]
  for node in 0..5 { rows[node][node] = leak }
  for index, branch in branches {
    conductance = match branch.part {
      :resistor(kilohms) => 1.0 / F64(kilohms)
      :diode if not is_on[index] => leak
      else => closed
    }

    (from, to) = (Int(branch.from()), Int(branch.to()))
    for (a, b) in [(from, to), (to, from)] {
      rows[a][a] += conductance
      rows[a][b] -= conductance
    }
  }

  rows[Int(hookup.black)][Int(hookup.black)] += 1e12
  rows[Int(hookup.red)][Int(hookup.red)] += 1.0
  rows[Int(hookup.red)][5] = 12.0
  for pivot in 0..5 {
    for row in 0..5 {
      factor = if row == pivot { 0.0 } else { rows[row][pivot] / rows[pivot][pivot] }
      for column in 0..6 { rows[row][column] -= factor * rows[pivot][column] }
    }
  }

  List.filled_by(5, node => rows[node][5] / rows[node][node])
}
