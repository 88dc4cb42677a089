import ./wiring { diode, resistor, wire, wired }

const mixed = Stock { parts: [:diode, :diode, :resistor(2), :wire], count: 2 }

// There are 15 pairs of places. Each takes two diodes in 4 ways, a diode and another part in 8, and
// the resistor and the wire in 2.
test "each way to solder the parts is found once" {
  circuits = mixed.circuits()
  expect circuits.size == 15 * (4 + 8 + 2)
  expect Set.of(circuits).size == circuits.size
  expect Stock { ..mixed, has_tag: true }.circuits().size == 45 * (4 + 8 + 2)
}

test "a circuit is allowed just when it's one of those" (a: Branch, b: Branch) {
  tidy = [a, b].map(it => Branch { ..it, is_reversed: it.is_reversed and it.part == :diode })
  circuit = wired(tidy.sorted_by(it => Int(it.place)))
  expect mixed.allows(circuit) == mixed.circuits().has(circuit)
}

test "a part can't be used more often than it's listed" {
  expect mixed.allows(wired([diode(:ab), diode(:cd)]))
  expect not mixed.allows(wired([wire(:ab), wire(:cd)]))
}

test "a part that's shorted out or leads nowhere is idle" {
  expect has_no_idle_part(wired([wire(:ab), resistor(:bc, 1)]))
  expect not has_no_idle_part(wired([wire(:ab), wire(:bc), resistor(:ac, 1)]))
  expect not has_no_idle_part(wired([wire(:ab), resistor(:c_tag, 1)]))
}

test "fresh tins vary, and keep to the list" {
  stock = Stock { ..mixed, has_tag: true }
  tins = List.filled_by(10, seed => stock.solder(seed, seed))
  expect tins.all(tin => stock.allows(tin) and has_no_idle_part(tin))
  expect Set.of(tins).size >= 8
}
