import ./deduction { most_telling }
import ./fraction { Fraction }
import ./solver { reading }
import ./stock { has_no_idle_part }

test "every tin holds what its list says, and no part that can't be detected" {
  tin = Tin.all[each(0..12)]
  contents = tin.contents(each(1, 2, 3))
  expect tin.stock().allows(contents) and has_no_idle_part(contents)
}

// A later batch searches the same circuits in another order, so it finds one too.
test "batches never run out, since every tin has a circuit in every family" {
  set_time_limit(5m)
  (stock, family) = (Tin.all[each(0..12)].stock(), each(0..family_count))
  contents = stock.solder(family, 0)
  expect stock.allows(contents) and has_no_idle_part(contents)
}

fn batches(tin: Tin, first: Int, count: Size) -> List<Circuit> {
  List.filled_by(count, index => tin.contents(first + index))
}

fn expect_no_repeat_in_ten(run: [Circuit]) {
  for index, contents in run {
    for seen in run[max(0, index - 9)..index] { expect judge(contents, seen) is :exposed(_) }
  }
}

test "any ten batches of Peppermints in a row hold ten of its 18 circuits" {
  run = batches(:peppermints, 1, 40)
  expect run.all(it => it.branches is [Branch { part: :resistor(1 | 2 | 3), .. }])
  for start in 0..=30 { expect Set.of(run[start..start + 10]).size == 10 }
}

test "none of a tin's first 30 batches behaves like one of the nine before it" {
  set_time_limit(5m)
  expect_no_repeat_in_ten(batches(Tin.all[each(0..12)], 1, 30))
}

test "ten batches in a row differ and keep to the list, wherever they start" (
  tin: Tin,
  skipped: u32,
) {
  set_time_limit(5m)
  run = batches(tin, Int(skipped) + 1, 10)
  expect_no_repeat_in_ten(run)
  expect run.all(contents => tin.stock().allows(contents) and has_no_idle_part(contents))
}

test "the hints settle even the unluckiest circuit in two under par" {
  set_time_limit(5m)
  expect Tin.all.map(tin => readings_needed(tin.stock().circuits()))
    == Tin.all.map(tin => tin.par() - 2)
}

fn readings_needed(suspects: [Circuit]) -> Int {
  hookup = most_telling(suspects) else return 0
  var outcomes = Map<Fraction, List<Circuit>>()
  for suspect in suspects {
    outcomes.get_or_insert(reading(suspect, hookup), []).push(suspect)
  }

  var worst = 0
  for _, left in outcomes { worst = max(worst, readings_needed(left)) }
  1 + worst
}
