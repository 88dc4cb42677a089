const plain = Hookup { red: :a, black: :b }

test "a clip that's moved onto the other changes places with it" {
  expect plain.moving(:red, :c).label() == "+C −B"
  expect plain.moving(:red, :b).label() == "+B −A"
  expect plain.moving(:black, :a).label() == "+B −A"
  expect plain.moving(:black, :b) == plain
}

test "there are only two spare leads" {
  both = plain.toggling(:cd)?.toggling(:ac) else panic("there's a lead for each")
  expect both.label() == "+A −B, bridging A–C and C–D"
  expect both.toggling(:bd) is none
  expect both.toggling(:cd)?.label() == "+A −B, bridging A–C"
}

test "a short can go through both spare leads" {
  expect Hookup { ..plain, yellow: :ac, green: :bc }.is_short()
  expect not Hookup { ..plain, yellow: :ac, green: :bd }.is_short()
}

test "hookups are alike if they make the same connections" {
  bridged = Hookup { ..plain, yellow: :ac }
  expect bridged.is_like(Hookup { red: :c, black: :b, green: :ac })
  expect not bridged.is_like(plain) and not bridged.is_like(bridged.reversed())
}

// The leads leave four groups in one way, three in six ways and two in seven. The clips then go
// on any two of the groups.
test "62 hookups are worth trying, and the simplest come first" {
  expect every_hookup().size == 12 * 7 * 7
  lead_counts = useful_hookups.map(hookup => Int(hookup.leads().size))
  expect lead_counts == List.filled(12, 0) + List.filled(6 * 6, 1) + List.filled(7 * 2, 2)
}
