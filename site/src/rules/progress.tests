import json
import sim
import ./circuit { Circuit }
import ./hookup { useful_hookups }

fn stars_for(readings: Size, took_hint: Bool = false, is_right: Bool = true) -> Stars {
  var attempt = Attempt(Tin.peppermints.contents(1))
  for hookup in useful_hookups[..readings] { attempt.measure(hookup) }
  if took_hint { attempt.take_hint() }
  if is_right { attempt.draw(Tin.peppermints.contents(1)) }
  expect score(attempt, 5).stars() == 0
  attempt.pry()
  score(attempt, 5).stars()
}

test "stars are for being right, within par and unaided" {
  expect [stars_for(5), stars_for(6)] == [3, 2]
  expect [stars_for(5, took_hint: true), stars_for(6, took_hint: true)] == [2, 1]
  expect stars_for(1, is_right: false) == 0
}

test "a worse try at a fresh tin leaves the best score, and all of it can be saved" {
  var progress = Progress()
  progress.work_on(:mustard, it => it.draw(Tin.mustard.contents(1)))
  progress.work_on(:mustard, it => it.pry())
  progress.replace(:mustard)
  progress.replace(:mustard)
  expect progress.entry(:mustard).batch == 2
  progress.work_on(:mustard, it => it.measure(useful_hookups[61]))
  progress.work_on(:mustard, it => it.pry())
  expect progress.total_stars() == 3 and progress.entry(:sardines).best == 0
  expect json.try_decode<Progress>(json.encode(progress)) == progress
}

// The proofs take these rules for granted of every value, and a save is the one way round the code.
test "a save that holds an impossible circuit, hookup or score isn't read" {
  var progress = Progress()
  progress.work_on(:pear_drops, it => it.measure(useful_hookups[0]))
  saved = json.encode(progress)
  expect json.try_decode<Progress>(saved) == progress
  for (sound, damaged) in [
    (`"resistor":3`, `"resistor":5`),
    (`"place":"bd"`, `"place":"ad"`),
    (`"black":"b"`, `"black":"a"`),
    (`"black":"b"`, `"black":"tag"`),
    (`"black":"b"`, `"black":"b","green":"a_tag"`),
    (`"best":0`, `"best":4`),
  ] {
    expect json.try_decode<Progress>(saved.replace(sound, damaged)) is none
  }
}

type Damage =
  | intact
  | unknown_tin
  | bad_part
  | bad_hookup
  | bad_stars
  | missing_field
  | not_a_pair
  | torn

fn Damage.done_to(self, entry: Str) -> Text {
  match self {
    :intact => copy entry
    :unknown_tin => entry.replace(`["`, `["new_`)
    :bad_part => entry.replace(`"resistor":`, `"resistor":1`)
    :bad_hookup => entry.replace(`"black":"b"`, `"black":"a"`)
    :bad_stars => entry.replace(`"best":3`, `"best":4`)
    :missing_field => entry.replace(`"contents"`, `"stuffing"`)
    :not_a_pair => "null"
    :torn => copy entry.first_bytes(entry.size / 2)
  }
}

test "a save gives back all the work on each tin that can be read, and none on the others" (
  damages: [Damage; 3],
  is_chosen_tin_known: Bool,
) {
  tins = [Tin.peppermints, :mustard, :pear_drops]
  var progress = Progress(), entries = List<Text>()
  for index, tin in tins {
    progress.work_on(tin, it => it.measure(useful_hookups[0]))
    progress.work_on(tin, it => it.draw(tin.contents(1)))
    progress.work_on(tin, it => it.pry())
    entries.push(damages[index].done_to(json.encode((tin, progress.entry(tin)))))
  }

  chosen = if is_chosen_tin_known { "mustard" } else { "soup" }
  found =
    read_save(`{"tin":"` + chosen + `","entries":[` + entries.join(",") + "]}") else Progress()
  expect found.tin == (if is_chosen_tin_known { Tin.mustard } else { :peppermints })
  for index, tin in tins {
    expected = if damages[index] == :intact { progress.entry(tin) } else { Progress().entry(tin) }
    expect found.entry(tin) == expected
  }
}

// `stet test --for` damages this sample.
const sample_save = `{"tin":"fish_hooks","entries":[["peppermints",{"batch":1,"attempt":{`
  + `"contents":{"branches":[{"place":"ad","part":{"resistor":2},"is_reversed":false}]},`
  + `"tried":[{"red":"a","black":"d"}],`
  + `"drawing":{"branches":[{"place":"ad","part":{"resistor":2},"is_reversed":false}]},`
  + `"took_hint":false,"is_open":true},"best":3}]]}`

test "a sound save is read whole" {
  expect not is_damaged(sample_save) and read_save(sample_save)?.total_stars() == 3
}

type Count = Int where 0 <= it <= 9

// To measure is to read the first few useful hookups, and a wrong drawing is an empty one.
type Step = measure(Count) | draw(is_right: Bool) | hint | pry | swap | reload

data Model {
  batch: Int = 1,
  readings: Int = 0,
  is_right: Bool = false,
  took_hint: Bool = false,
  is_open: Bool = false,
  best: Int = 0,
}

fn Model.after(self, step: Step, par: Int) -> Model {
  if @is_open {
    return if step == :swap { Model { batch: @batch + 1, best: @best } } else { self }
  }

  stars = if @is_right { [true, @readings <= par, not @took_hint].count(it => it) } else { 0 }
  match step {
    :measure(count) => Model { ..self, readings: max(@readings, count) }
    :draw(is_right) => Model { ..self, is_right }
    :hint => Model { ..self, took_hint: true }
    :pry => Model { ..self, is_open: true, best: max(@best, stars) }
    :swap | :reload => self
  }
}

fn play(edit progress: Progress, tin: Tin, step: Step) {
  match step {
    :measure(count) => for hookup in useful_hookups[..count] {
      progress.work_on(tin, it => it.measure(hookup))
    }
    :draw(is_right) => {
      drawing = if is_right { tin.contents(progress.entry(tin).batch) } else { Circuit() }
      progress.work_on(tin, it => it.draw(drawing))
    }
    :hint => progress.work_on(tin, it => it.take_hint())
    :pry => progress.work_on(tin, it => it.pry())
    :swap => progress.replace(tin)
    :reload => progress = json.try_decode<Progress>(json.encode(progress)) else panic("unreadable")
  }
}

test "work on two tins agrees with a plain model of each" (steps: List<(Bool, Step)>) {
  (tins, pars) = ([Tin.peppermints, :pear_drops], [5, 6])
  var progress = Progress(), models = [Model {}; 2]
  for (is_first, step) in steps {
    chosen = if is_first { 0 } else { 1 }
    play(edit progress, tins[chosen], step)
    models[chosen] = models[chosen].after(step, pars[chosen])
    for index, tin in tins {
      Entry { batch, attempt, best } = progress.entry(tin)
      expect models[index] == Model {
        batch,
        readings: attempt.tried.size,
        is_right: not attempt.drawing.branches.is_empty(),
        took_hint: attempt.took_hint,
        is_open: attempt.is_open,
        best,
      }
    }

    expect progress.total_stars() == models[0].best + models[1].best
  }
}

// A tin's part ends with the brace that closes its work.
fn expect_whole_tins_kept(progress: Progress, size: Int) {
  cut = json.encode(progress).first_bytes(size)
  found = read_save(cut) else Progress()
  expect is_damaged(cut)
  for tin in Tin.all {
    is_whole = cut.contains(json.encode((tin, progress.entry(tin))).trim_suffix("]"))
    expect found.entries.get(tin) == (if is_whole { progress.entries.get(tin) } else { none })
  }

  expect found.tin
    == (if cut.contains(json.encode(progress.tin)) { progress.tin } else { :peppermints })
}

type EarlyTin = Tin where Int(it) < 3

test "a save of any work that's cut short keeps just the tins that are whole" (
  steps: List<(EarlyTin, Step)>,
  chosen: Tin,
) {
  var progress = Progress()
  for (tin, step) in steps { play(edit progress, tin, step) }
  progress.tin = chosen
  expect_whole_tins_kept(progress, Sim.below(json.encode(progress).size))
}

// Several fields have defaults, so a part that's nearly whole could pass for other work.
test "wherever the cut falls, each tin is just as it was, or fresh" {
  set_time_limit(2m)
  var progress = Progress()
  for tin in [Tin.pear_drops, :peppermints, :fish_hooks] {
    for step in [Step.pry, :swap, :measure(2), :hint, :draw(true), :pry] {
      play(edit progress, tin, step)
    }
  }

  progress.tin = :fish_hooks
  for size in 0..json.encode(progress).size { expect_whole_tins_kept(progress, size) }
}
