import ./circuit { Branch }
import ./wiring { diode, resistor, wire, wired }
import ./stock { Stock }

const one_resistor = Stock { parts: [:resistor(1), :resistor(2)], count: 1 }

test "each measurement rules out the circuits that would have read otherwise" {
  nothing_from_a = Hookup { red: :a, black: :b, yellow: :bc, green: :cd }
  deduction = deduce(one_resistor.circuits(), [
    Measurement { hookup: nothing_from_a, milliamps: Fraction(0, 1) },
    Measurement { hookup: Hookup { red: :c, black: :d }, milliamps: Fraction(4, 1) },
  ])

  expect deduction.counts == [6, 1]
  expect deduction.suspects == [wired([resistor(:cd, 2)])]
}

test "suspects that differ only in looks are settled" {
  alike = [wired([wire(:ab), diode(:bc)]), wired([wire(:ab), diode(:ac)])]
  expect is_settled(alike) and most_telling(alike) is none
  expect not is_settled(alike + [wired([wire(:ab), diode(:ad)])])
  expect is_settled([])
}

test "a hint uses both leads to search four places at once" {
  hint = most_telling(one_resistor.circuits()) else panic("nothing is settled yet")
  expect one_resistor.circuits().count(circuit => reading(circuit, hint).top > 0) == 4 * 2
}

// Par is played out along the hints' own path, but a student may ask for one at any point.
test "a hint always tells two of the suspects apart" (branches: List<[Branch; 3]>, crowd: u8) {
  varied = branches.map(it => wired(it))
  suspects = List.filled(crowd, wired([wire(:ab)])) + varied
  match most_telling(suspects) {
    some(hint) => expect Set.of(suspects.map(it => reading(it, hint))).size > 1
    none => expect suspects.all(it => judge(suspects[0], it) == :accepted)
  }
}

test "a hint finds the odd one out, even if the sample misses it" {
  (usual, odd) = (wired([wire(:ab)]), wired([wire(:ab), diode(:cd)]))
  hint = most_telling(List.filled(400, usual) + [odd]) else panic("they differ")
  expect reading(usual, hint) != reading(odd, hint)
}
