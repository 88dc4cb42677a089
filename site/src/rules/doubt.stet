// Whether a student can pry with no risk. Like deduction, this never sees inside the tin.
import ./circuit { Circuit }
import ./deduction { Measurement, deduce, explains, is_settled }
import ./judge { behave_alike, judge }

pub type Doubt = nothing_drawn | disagrees(readings: Int) | unsettled | unlisted

pub fn count_unexplained(drawing: Circuit, notebook: [Measurement]) -> Int {
  notebook.count(taken => not explains(drawing, taken))
}

// The suspects are the listed circuits that explain the notebook.
pub fn doubt_about(drawing: Circuit, notebook: [Measurement], suspects: [Circuit]) -> Doubt? {
  claim (result is none)
    == (not drawing.branches.is_empty()
      and (every taken in notebook { explains(drawing, taken) })
      and not suspects.is_empty()
      and (every suspect in suspects { behave_alike(suspect, drawing) }))

  if drawing.branches.is_empty() { return :nothing_drawn }
  unexplained = count_unexplained(drawing, notebook)
  if unexplained > 0 { return :disagrees(unexplained) }
  if not is_settled(suspects) { return :unsettled }

  // A drawing that's off the list is still right if it behaves like the suspects.
  suspect = suspects.first() else return :unlisted
  if judge(suspect, drawing) == :accepted { none } else { :unlisted }
}

// Whatever they've drawn, nobody who pries with no warning is judged wrong.
pub proof fn no_doubt_means_right(
  listed: List<Circuit>,
  notebook: [Measurement],
  contents: Circuit,
  drawing: Circuit,
) {
  require listed.any(it => behave_alike(it, contents))
  require every taken in notebook { explains(contents, taken) }
  claim if deduce(listed, notebook) returns deduced
      and doubt_about(drawing, notebook, deduced.suspects) is none {
    judge(contents, drawing) == :accepted
  }
}
