import ./deduction { most_telling }
import ./fraction { Fraction }
import ./solver { reading }
import ./stock { has_no_idle_part }

test "every tin holds what its list says, and no part that can't be detected" {
  tin = Tin.all[each(0..12)]
  contents = tin.contents(each(1, 2, 3))
  expect tin.stock().allows(contents) and has_no_idle_part(contents)
}

test "the hints settle even the unluckiest circuit in two under par" {
  set_time_limit(5m)
  expect Tin.all.map(tin => readings_needed(tin.stock().circuits()))
    == Tin.all.map(tin => tin.par() - 2)
}

fn readings_needed(suspects: [Circuit]) -> Int {
  hookup = most_telling(suspects) else return 0
  var outcomes = Map<Fraction, List<Circuit>>()
  for suspect in suspects {
    outcomes.get_or_insert(reading(suspect, hookup), []).push(suspect)
  }

  var worst = 0
  for _, left in outcomes { worst = max(worst, readings_needed(left)) }
  1 + worst
}
