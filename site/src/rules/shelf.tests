import ./circuit { Place }
import ./deduction { most_telling }
import ./fraction { Fraction }
import ./solver { reading }
import ./stock { has_no_idle_part }

test "every tin holds what its list says, and no part that can't be detected" {
  tin = Tin.all[each(0..12)]
  contents = tin.contents(each(1, 2, 3))
  expect tin.stock().allows(contents) and has_no_idle_part(contents)
}

// The notice that you have enough readings is proved for any list. These two check the real ones.
test "the notebook starts from every circuit that a tin's list allows, once each" {
  set_time_limit(2m)
  stock = Tin.all[each(0..12)].stock()
  (listed, allowed) = (stock.circuits(), plain_circuits(stock))
  expect listed.size == allowed.size and Set.of(listed) == Set.of(allowed)
}

test "the first batch of every tin is among the notebook's circuits" {
  tin = Tin.all[each(0..12)]
  expect tin.stock().circuits().has(wired(tin.contents(1).branches.sorted_by(it => Int(it.place))))
}

// Each place in turn is left empty, or given any part that hasn't been used up.
fn plain_circuits(stock: Stock) -> List<Circuit> {
  var begun: List<List<Branch>> = [[]]
  for place in Place.all[..if stock.has_tag { 10 } else { 6 }] {
    choices = [wire(place), diode(place), reversed_diode(place)][..]
      + [resistor(place, 1), resistor(place, 2), resistor(place, 3), resistor(place, 6)]
    for branches in begun.filter(it => it.size < stock.count) {
      for choice in choices {
        used = branches.count(it => it.part == choice.part)
        if used < stock.parts.count(it => it == choice.part) { begun.push(branches + [choice]) }
      }
    }
  }

  begun.filter(it => it.size == stock.count).map(it => wired(it))
}

// A later batch searches the same circuits in another order, so it finds one too.
test "batches never run out, since every tin has a circuit in every family" {
  set_time_limit(5m)
  (stock, family) = (Tin.all[each(0..12)].stock(), each(0..family_count))
  contents = stock.solder(family, 0)
  expect stock.allows(contents) and has_no_idle_part(contents)
}

fn batches(tin: Tin, first: Int, count: Size) -> List<Circuit> {
  List.filled_by(count, index => tin.contents(first + index))
}

fn expect_no_repeat_in_ten(run: [Circuit]) {
  for index, contents in run {
    for seen in run[max(0, index - 9)..index] { expect judge(contents, seen) is :exposed(_) }
  }
}

test "any ten batches of Peppermints in a row hold ten of its 18 circuits" {
  run = batches(:peppermints, 1, 40)
  expect run.all(it => it.branches is [Branch { part: :resistor(1 | 2 | 3), .. }])
  for start in 0..=30 { expect Set.of(run[start..start + 10]).size == 10 }
}

test "none of a tin's first 30 batches behaves like one of the nine before it" {
  set_time_limit(5m)
  expect_no_repeat_in_ten(batches(Tin.all[each(0..12)], 1, 30))
}

test "ten batches in a row differ and keep to the list, wherever they start" (
  tin: Tin,
  skipped: u32,
) {
  set_time_limit(5m)
  run = batches(tin, Int(skipped) + 1, 10)
  expect_no_repeat_in_ten(run)
  expect run.all(contents => tin.stock().allows(contents) and has_no_idle_part(contents))
}

test "the hints settle even the unluckiest circuit in two under par" {
  set_time_limit(5m)
  expect Tin.all.map(tin => readings_needed(tin.stock().circuits()))
    == Tin.all.map(tin => tin.par() - 2)
}

fn readings_needed(suspects: [Circuit]) -> Int {
  hookup = most_telling(suspects) else return 0
  var outcomes = Map<Fraction, List<Circuit>>()
  for suspect in suspects {
    outcomes.get_or_insert(reading(suspect, hookup), []).push(suspect)
  }

  var worst = 0
  for _, left in outcomes { worst = max(worst, readings_needed(left)) }
  1 + worst
}
