// `Step` and `play`, which make the work to be saved, are in progress.tests.
import sim
import ./hookup { useful_hookups }

// The proofs take these rules for granted of every value, and a save is the one way round the code.
test "a save that holds an impossible circuit, hookup or score isn't read" {
  var progress = Progress()
  progress.work_on(:pear_drops, it => it.measure(useful_hookups[0]))
  saved = json.encode(progress)
  expect json.try_decode<Progress>(saved) == progress
  for (sound, damaged) in [
    (`"resistor":3`, `"resistor":5`),
    (`"place":"bd"`, `"place":"ad"`),
    (`"black":"b"`, `"black":"a"`),
    (`"black":"b"`, `"black":"tag"`),
    (`"black":"b"`, `"black":"b","green":"a_tag"`),
    (`"best":0`, `"best":4`),
  ] {
    expect json.try_decode<Progress>(saved.replace(sound, damaged)) is none
  }
}

type Damage =
  | intact
  | unknown_tin
  | bad_part
  | bad_hookup
  | bad_stars
  | missing_field
  | not_a_pair
  | torn

fn Damage.done_to(self, entry: Str) -> Text {
  match self {
    :intact => copy entry
    :unknown_tin => entry.replace(`["`, `["new_`)
    :bad_part => entry.replace(`"resistor":`, `"resistor":1`)
    :bad_hookup => entry.replace(`"black":"b"`, `"black":"a"`)
    :bad_stars => entry.replace(`"best":3`, `"best":4`)
    :missing_field => entry.replace(`"contents"`, `"stuffing"`)
    :not_a_pair => "null"
    :torn => copy entry.first_bytes(entry.size / 2)
  }
}

test "a save gives back all the work on each tin that can be read, and none on the others" (
  damages: [Damage; 3],
  is_chosen_tin_known: Bool,
) {
  tins = [Tin.peppermints, :mustard, :pear_drops]
  var progress = Progress(), entries = List<Text>()
  for index, tin in tins {
    progress.work_on(tin, it => it.measure(useful_hookups[0]))
    progress.work_on(tin, it => it.draw(tin.contents(1)))
    progress.work_on(tin, it => it.pry())
    entries.push(damages[index].done_to(json.encode((tin, progress.entry(tin)))))
  }

  chosen = if is_chosen_tin_known { "mustard" } else { "soup" }
  found =
    read_save(`{"tin":"` + chosen + `","entries":[` + entries.join(",") + "]}") else Progress()
  expect found.tin == (if is_chosen_tin_known { Tin.mustard } else { :peppermints })
  for index, tin in tins {
    expected = if damages[index] == :intact { progress.entry(tin) } else { Progress().entry(tin) }
    expect found.entry(tin) == expected
  }
}

// `stet test --for` damages this sample.
const sample_save = `{"tin":"fish_hooks","entries":[["peppermints",{"batch":1,"attempt":{`
  + `"contents":{"branches":[{"place":"ad","part":{"resistor":2},"is_reversed":false}]},`
  + `"tried":[{"red":"a","black":"d"}],`
  + `"drawing":{"branches":[{"place":"ad","part":{"resistor":2},"is_reversed":false}]},`
  + `"took_hint":false,"is_open":true},"best":3}]]}`

test "a sound save is read whole" {
  expect not is_damaged(sample_save) and read_save(sample_save)?.total_stars() == 3
}

// A tin's part ends with the brace that closes its work.
fn expect_whole_tins_kept(progress: Progress, size: Int) {
  cut = json.encode(progress).first_bytes(size)
  found = read_save(cut) else Progress()
  expect is_damaged(cut)
  for tin in Tin.all {
    is_whole = cut.contains(json.encode((tin, progress.entry(tin))).trim_suffix("]"))
    expect found.entries.get(tin) == (if is_whole { progress.entries.get(tin) } else { none })
  }

  expect found.tin
    == (if cut.contains(json.encode(progress.tin)) { progress.tin } else { :peppermints })
}

type EarlyTin = Tin where Int(it) < 3

test "a save of any work that's cut short keeps just the tins that are whole" (
  steps: List<(EarlyTin, Step)>,
  chosen: Tin,
) {
  var progress = Progress()
  for (tin, step) in steps { play(edit progress, tin, step) }
  progress.tin = chosen
  expect_whole_tins_kept(progress, Sim.below(json.encode(progress).size))
}

// Several fields have defaults, so a part that's nearly whole could pass for other work.
test "wherever the cut falls, each tin is just as it was, or fresh" {
  set_time_limit(2m)
  var progress = Progress()
  for tin in [Tin.pear_drops, :peppermints, :fish_hooks] {
    for step in [Step.pry, :swap, :measure(2), :hint, :draw(true), :pry] {
      play(edit progress, tin, step)
    }
  }

  progress.tin = :fish_hooks
  for size in 0..json.encode(progress).size { expect_whole_tins_kept(progress, size) }
}
