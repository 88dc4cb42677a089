// A circuit reads the same in whatever order its parts were drawn. None of this runs.
import ../circuit { Branch, Circuit, Place }
import ../hookup { Hookup }
import ../judge { behave_alike }
import ../laws { Flow }
import ../physics { drop, lawful_flows_read_alike, parts_obey, power }
import ../solver { reading }
import ./alike {
  equal_meters_show_one_fraction, flow_of, leads_are_wires, the_tin_takes_all_the_power,
}

pub proof fn same_parts_behave_alike(a: Circuit, b: Circuit) {
  require every place: Place { a.at(place) == b.at(place) }
  claim behave_alike(a, b)

  prove every branch: Branch { a.branches.has(branch) == b.branches.has(branch) } by {
    prove a.at(branch.place) == b.at(branch.place)
  }

  prove is_permutation(a.branches, b.branches)
  prove every hookup: Hookup { reading(a, hookup) == reading(b, hookup) } by {
    reordered_parts_read_alike(a, b, hookup)
  }
}

proof fn reordered_parts_read_alike(a: Circuit, b: Circuit, hookup: Hookup) {
  require is_permutation(a.branches, b.branches)
  claim reading(a, hookup) == reading(b, hookup)

  (x, y) = (flow_of(a, hookup), flow_of(b, hookup))
  leads_are_wires(a, hookup, x)
  leads_are_wires(b, hookup, y)

  // With its currents put in a's order, b's flow is a second lawful one for a's parts.
  z = reordered(y, b, a)
  reordering_keeps_the_laws(y, b, a)

  // With either flow's voltages and either's currents, the parts take what the battery gives.
  the_tin_takes_all_the_power(a, hookup, x, x)
  the_tin_takes_all_the_power(a, hookup, z, x)
  the_tin_takes_all_the_power(b, hookup, x, y)
  the_tin_takes_all_the_power(b, hookup, z, y)
  reordering_keeps_the_power(x, y, b, a)
  reordering_keeps_the_power(z, y, b, a)
  lawful_flows_read_alike(a.branches, x, z)
  equal_meters_show_one_fraction(x, reading(a, hookup), y, reading(b, hookup))
}

fn current_in(branch: Branch, circuit: Circuit, flow: Flow) -> Int {
  claim never panics

  index = circuit.branches.find(branch) else return 0
  flow.currents.get(index) else 0
}

fn reordered(flow: Flow, from: Circuit, to: Circuit) -> Flow {
  claim never panics

  Flow { ..flow, currents: to.branches.map(branch => current_in(branch, from, flow)) }
}

proof fn reordering_keeps_the_laws(flow: Flow, from: Circuit, to: Circuit) {
  require is_permutation(to.branches, from.branches), from.branches.size <= flow.currents.size
  require parts_obey(from.branches, flow, from.branches.size)
  claim parts_obey(to.branches, reordered(flow, from, to), to.branches.size)
}

proof fn reordering_keeps_the_power(x: Flow, y: Flow, from: Circuit, to: Circuit) {
  require is_permutation(to.branches, from.branches), from.branches.size <= y.currents.size
  claim power(to.branches, x, reordered(y, from, to), to.branches.size)
    == power(from.branches, x, y, from.branches.size)

  // Both are sums of the same terms.
  power_is_a_sum(to.branches, x, reordered(y, from, to), from, y, to.branches.size)
  power_is_a_sum(from.branches, x, y, from, y, from.branches.size)
  permutation_sum(to.branches, from.branches, it => drop(it, x) * current_in(it, from, y))
}

proof fn power_is_a_sum(branches: [Branch], x: Flow, z: Flow, from: Circuit, y: Flow, count: Size) {
  require count <= branches.size, count <= z.currents.size
  require every i in 0..count { z.currents[i] == current_in(branches[i], from, y) }
  claim power(branches, x, z, count)
    == branches[..count].sum(it => drop(it, x) * current_in(it, from, y))

  if count > 0 { power_is_a_sum(branches, x, z, from, y, count - 1) }
}
