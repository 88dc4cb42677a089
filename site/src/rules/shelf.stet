// The twelve tins, from the easiest to the hardest.
import json { Json }
import ./circuit { Branch, Circuit, Kilohms, Part }
import ./family { Family, alike_circuits_share_a_family, family_count, family_of }
import ./judge { judge }
import ./stock { Stock, shows_every_part }
import ./wiring { diode, resistor, reversed_diode, wire, wired }

// `enough` readings, if they're well chosen, settle any circuit that the tin's list allows.
pub table Tin   | title: Str      | enough: Int {
  peppermints   | "Peppermints"   | 3
  fish_hooks    | "Fish Hooks"    | 5
  pear_drops    | "Pear Drops"    | 4
  fuse_wire     | "Fuse Wire"     | 4
  sardines      | "Sardines"      | 9
  mustard       | "Mustard"       | 4
  shortbread    | "Shortbread"    | 6
  star_anise    | "Star Anise"    | 4
  boot_polish   | "Boot Polish"   | 8
  gunpowder_tea | "Gunpowder Tea" | 7
  bridge_mints  | "Bridge Mints"  | 3
  black_treacle | "Black Treacle" | 8
}

pub Tin is Json

// Par has two readings to spare, since the most telling ones can be hard to work back from.
pub fn Tin.par(self) -> Int { @enough + 2 }

pub fn Tin.number(self) -> Int { Int(self) + 1 }
pub fn Tin.next(self) -> Tin? { Tin.all.get(Int(self) + 1) }

pub fn Tin.stock(self) -> Stock {
  match self {
    :peppermints => Stock { count: 1, parts: parts([1, 2, 3]) }
    :fish_hooks => Stock { count: 2, parts: parts([2], diodes: 1) }
    :pear_drops => Stock { count: 2, parts: parts([1, 2, 3, 6]) }
    :fuse_wire => Stock { count: 3, parts: parts([2, 3, 6], wires: 1) }
    :sardines => Stock { count: 3, parts: parts([], diodes: 3, wires: 1) }
    :mustard => Stock { count: 3, parts: parts([1, 2, 3, 3, 6]) }
    :shortbread => Stock { count: 4, parts: parts([1, 2, 6], diodes: 2) }
    :star_anise => Stock { count: 3, parts: parts([2, 2, 2, 6, 6, 6]), has_tag: true }
    :boot_polish => Stock { count: 3, parts: parts([1, 3], diodes: 2), has_tag: true }
    :gunpowder_tea => Stock { count: 5, parts: parts([2, 3], diodes: 4) }
    :bridge_mints => Stock { count: 5, parts: parts([1, 2, 3, 3, 6]) }
    :black_treacle => Stock { count: 4, parts: parts([2, 3], diodes: 2), has_tag: true }
  }
}

fn parts(resistors: [Kilohms], diodes: Size = 0, wires: Size = 0) -> List<Part> {
  resistors.map(kilohms => Part.resistor(kilohms))
    + List.filled(diodes, Part.diode)
    + List.filled(wires, Part.wire)
}

// The first batch of each tin is chosen to teach something, and the rest are random.
pub fn Tin.contents(self, batch: Int) -> Circuit {
  claim family_of(result) == @family(batch)
  claim batch == 1 or (@stock().circuits().has(result) and shows_every_part(result))

  if batch == 1 { wired(first_batch(self)) } else { @stock().solder(@family(batch), batch) }
}

// Batches come from each family in turn, so they differ with no need to work out the earlier ones.
fn Tin.family(self, batch: Int) -> Family {
  (family_of(wired(first_batch(self))) + (batch - 1).floor_mod(family_count)) % family_count
}

// Nobody can earn a star by drawing what was in one of the nine batches before.
pub proof fn recent_answers_are_wrong(tin: Tin, earlier: Int, batch: Int) {
  require 1 <= earlier < batch <= earlier + 9

  // That a batch is always found is only tested.
  require tin.contents(batch) returns _, tin.contents(earlier) returns _

  spec contents = tin.contents(batch)
  spec seen = tin.contents(earlier)

  claim judge(contents, seen) != :accepted

  alike_circuits_share_a_family(contents, seen)
}

fn first_batch(tin: Tin) -> List<Branch> {
  match tin {
    :peppermints => [resistor(:ad, 2)]
    :fish_hooks => [resistor(:ab, 2), reversed_diode(:bc)]
    :pear_drops => [resistor(:ad, 1), resistor(:bd, 3)]
    :fuse_wire => [resistor(:ab, 3), resistor(:ac, 6), wire(:bc)]
    :sardines => [diode(:ad), reversed_diode(:bd), diode(:cd)]
    :mustard => [resistor(:ab, 3), resistor(:ad, 1), resistor(:bd, 2)]
    :shortbread => [resistor(:ab, 6), reversed_diode(:ad), diode(:bc), resistor(:cd, 2)]
    :star_anise => [resistor(:a_tag, 2), resistor(:c_tag, 2), resistor(:d_tag, 2)]
    :boot_polish => [diode(:a_tag), resistor(:b_tag, 3), reversed_diode(:d_tag)]
    :gunpowder_tea => [
      diode(:ab), reversed_diode(:ad), reversed_diode(:bc), resistor(:bd, 3), reversed_diode(:cd),
    ]
    :bridge_mints => [
      resistor(:ab, 1), resistor(:ad, 3), resistor(:bc, 2), resistor(:bd, 3), resistor(:cd, 6),
    ]
    :black_treacle => [resistor(:ad, 3), diode(:a_tag), resistor(:c_tag, 2), reversed_diode(:b_tag)]
  }
}
