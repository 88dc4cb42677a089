import ./circuit { Branch }
import ./wiring { diode, resistor, reversed_diode, wire, wired }

test "a triangle is accepted for the star that it equals" {
  star = wired([resistor(:a_tag, 1), resistor(:b_tag, 1), resistor(:c_tag, 1)])
  expect judge(star, wired([resistor(:ab, 3), resistor(:bc, 3), resistor(:ac, 3)])) == :accepted
  expect judge(star, wired([resistor(:ab, 2), resistor(:bc, 2), resistor(:ac, 2)])) != :accepted
}

test "a resistor may be drawn at either end of a wire" {
  contents = wired([wire(:ab), resistor(:bc, 2)])
  expect judge(contents, wired([wire(:ab), resistor(:ac, 2)])) == :accepted
}

test "a diode that's the wrong way round is exposed without spare leads" {
  expect judge(wired([diode(:cd)]), wired([reversed_diode(:cd)]))
    == :exposed(Hookup { red: :c, black: :d })
}

test "some mistakes take a spare lead to expose" {
  contents =
    wired([resistor(:c_tag, 1), reversed_diode(:b_tag), reversed_diode(:d_tag), resistor(:bd, 2)])
  drawing = wired([diode(:c_tag), resistor(:b_tag, 1), resistor(:d_tag, 1)])
  hookup = Hookup { red: :b, black: :d, yellow: :bc }
  expect judge(contents, drawing) == :exposed(hookup)
  expect reading(contents, hookup).text() == "36/5" and reading(drawing, hookup).text() == "6"
}

test "the order in which parts were drawn doesn't matter" (branches: [Branch; 4]) {
  contents = wired(branches)
  expect judge(contents, wired(contents.branches.reversed())) == :accepted
}
