test "there's just one place between any two nodes" {
  expect Node.all.size == node_count
  for a in Node.all {
    for b in Node.all {
      joining = Place.all.count(place => [(a, b), (b, a)].has((place.start, place.end)))
      expect joining == (if a == b { 0 } else { 1 })
    }
  }
}

test "a part replaces the one in its place, and leaves the others" {
  wire = Branch { place: :cd, part: :wire }
  diode = Branch { place: :ab, part: :diode, is_reversed: true }
  circuit = Circuit().adding(Branch { place: :ab, part: :resistor(2) }).adding(wire).adding(diode)
  expect circuit.branches.map(it => it.label()) == ["diode from B to A", "wire between C and D"]
  expect circuit.without(:ab).branches == [wire]
  expect circuit.at(:ab) == diode and circuit.at(:ac) is none
}

expect Place.all.map(place => place.label()).join(" ")
  == "A–B A–C A–D B–C B–D C–D A–tag B–tag C–tag D–tag"
