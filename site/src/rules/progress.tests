import json
import ./hookup { useful_hookups }

fn stars_for(readings: Size, took_hint: Bool = false, is_right: Bool = true) -> Stars {
  var attempt = Attempt(Tin.peppermints.contents(1))
  for hookup in useful_hookups[..readings] { attempt.measure(hookup) }
  if took_hint { attempt.take_hint() }
  if is_right { attempt.draw(Tin.peppermints.contents(1)) }
  expect score(attempt, 5).stars() == 0
  attempt.pry()
  score(attempt, 5).stars()
}

test "stars are for being right, within par and unaided" {
  expect [stars_for(5), stars_for(6)] == [3, 2]
  expect [stars_for(5, took_hint: true), stars_for(6, took_hint: true)] == [2, 1]
  expect stars_for(1, is_right: false) == 0
}

test "a worse try at a fresh tin leaves the best score, and all of it can be saved" {
  var progress = Progress()
  progress.work_on(:mustard, it => it.draw(Tin.mustard.contents(1)))
  progress.work_on(:mustard, it => it.pry())
  progress.replace(:mustard)
  progress.replace(:mustard)
  expect progress.entry(:mustard).batch == 2
  progress.work_on(:mustard, it => it.measure(useful_hookups[61]))
  progress.work_on(:mustard, it => it.pry())
  expect progress.total_stars() == 3 and progress.entry(:sardines).best == 0
  expect json.try_decode<Progress>(json.encode(progress)) == progress
}
