import json
import ./circuit { Circuit }
import ./hookup { useful_hookups }

fn stars_for(readings: Size, took_hint: Bool = false, is_right: Bool = true) -> Stars {
  var attempt = Attempt(Tin.peppermints.contents(1))
  for hookup in useful_hookups[..readings] { attempt.measure(hookup) }
  if took_hint { attempt.take_hint() }
  if is_right { attempt.draw(Tin.peppermints.contents(1)) }
  expect score(attempt, 5).stars() == 0
  attempt.pry()
  score(attempt, 5).stars()
}

test "stars are for being right, within par and unaided" {
  expect [stars_for(5), stars_for(6)] == [3, 2]
  expect [stars_for(5, took_hint: true), stars_for(6, took_hint: true)] == [2, 1]
  expect stars_for(1, is_right: false) == 0
}

test "a worse try at a fresh tin leaves the best score, and all of it can be saved" {
  var progress = Progress()
  progress.work_on(:mustard, it => it.draw(Tin.mustard.contents(1)))
  progress.work_on(:mustard, it => it.pry())
  progress.replace(:mustard)
  progress.replace(:mustard)
  expect progress.entry(:mustard).batch == 2
  progress.work_on(:mustard, it => it.measure(useful_hookups[61]))
  progress.work_on(:mustard, it => it.pry())
  expect progress.total_stars() == 3 and progress.entry(:sardines).best == 0
  expect json.try_decode<Progress>(json.encode(progress)) == progress
}

type Count = Int where 0 <= it <= 9

// To measure is to read the first few useful hookups, and a wrong drawing is an empty one.
type Step = measure(Count) | draw(is_right: Bool) | hint | pry | swap | reload

data Model {
  batch: Int = 1,
  readings: Int = 0,
  is_right: Bool = false,
  took_hint: Bool = false,
  is_open: Bool = false,
  best: Int = 0,
}

fn Model.after(self, step: Step, par: Int) -> Model {
  if @is_open {
    return if step == :swap { Model { batch: @batch + 1, best: @best } } else { self }
  }

  stars = if @is_right { [true, @readings <= par, not @took_hint].count(it => it) } else { 0 }
  match step {
    :measure(count) => Model { ..self, readings: max(@readings, count) }
    :draw(is_right) => Model { ..self, is_right }
    :hint => Model { ..self, took_hint: true }
    :pry => Model { ..self, is_open: true, best: max(@best, stars) }
    :swap | :reload => self
  }
}

fn play(edit progress: Progress, tin: Tin, step: Step) {
  match step {
    :measure(count) => for hookup in useful_hookups[..count] {
      progress.work_on(tin, it => it.measure(hookup))
    }
    :draw(is_right) => {
      drawing = if is_right { tin.contents(progress.entry(tin).batch) } else { Circuit() }
      progress.work_on(tin, it => it.draw(drawing))
    }
    :hint => progress.work_on(tin, it => it.take_hint())
    :pry => progress.work_on(tin, it => it.pry())
    :swap => progress.replace(tin)
    :reload => progress = json.try_decode<Progress>(json.encode(progress)) else panic("unreadable")
  }
}

test "work on two tins agrees with a plain model of each" (steps: List<(Bool, Step)>) {
  (tins, pars) = ([Tin.peppermints, :pear_drops], [5, 6])
  var progress = Progress(), models = [Model {}; 2]
  for (is_first, step) in steps {
    chosen = if is_first { 0 } else { 1 }
    play(edit progress, tins[chosen], step)
    models[chosen] = models[chosen].after(step, pars[chosen])
    for index, tin in tins {
      Entry { batch, attempt, best } = progress.entry(tin)
      expect models[index] == Model {
        batch,
        readings: attempt.tried.size,
        is_right: not attempt.drawing.branches.is_empty(),
        took_hint: attempt.took_hint,
        is_open: attempt.is_open,
        best,
      }
    }

    expect progress.total_stars() == models[0].best + models[1].best
  }
}
