// Hints for the drawing. Like deduction, this never sees inside the tin.
import ./circuit { Branch, Circuit, Place }
import ./deduction { Measurement, deduce, explains, is_settled }
import ./judge { behave_alike, judge }
import ./proofs/order { same_parts_behave_alike }
import ./stock { has_no_idle_part, shows_every_part }

pub type Correction = draw(Branch) | rub_out(Branch) | swap(wrong: Branch, right: Branch)

pub fn Correction.place(self) -> Place {
  match self {
    :draw(branch) | :rub_out(branch) | :swap(_, branch) => branch.place
  }
}

// What the correction says was in its place, and what it says is there now.
spec fn Correction.before(self) -> Branch? {
  if self is :rub_out(wrong) | :swap(wrong, _) { wrong } else { none }
}

spec fn Correction.after(self) -> Branch? {
  if self is :draw(right) | :swap(_, right) { right } else { none }
}

pub fn Correction.apply(self, take drawing: Circuit) -> Circuit {
  claim every place: Place { place == @place() or result.at(place) == drawing.at(place) }
  claim result.at(@place()) == @after()

  match self {
    :draw(right) | :swap(_, right) => drawing.adding(right)
    :rub_out(wrong) => drawing.without(wrong.place)
  }
}

// The circuits that hints may lead to. There are none until there are enough readings.
pub fn answers_among(suspects: [Circuit]) -> List<Circuit> {
  claim result.is_empty() == (suspects.is_empty() or not is_settled(suspects))
  claim every answer in result { suspects.has(answer) }
  claim if suspects.any(it => shows_every_part(it)) { result.all(it => shows_every_part(it)) }

  if not is_settled(suspects) { return [] }

  // No tin has an idle part, unless its save was edited by hand.
  possible = suspects.filter(suspect => has_no_idle_part(suspect))
  if possible.is_empty() { copy suspects } else { possible }
}

// Leads to the nearest answer, so as to keep all it can of the student's own work.
pub fn next_correction(drawing: Circuit, answers: [Circuit]) -> Correction? {
  // It's unavailable only for a right drawing, and never spoils one.
  claim if result is none {
    answers.is_empty() or answers.any(it => behave_alike(it, drawing))
  }

  claim if result is not none { answers.any(it => not behave_alike(it, drawing)) }

  // It changes its place, and tells the truth about what was there.
  claim if result is some(made) {
    made.before() == drawing.at(made.place()) and made.after() != made.before()
  }

  claim if result is some(made) { answers.any(it => leads_to(it, made, drawing, answers)) }
  claim never panics

  answer = try answers.min_by(it => distance(drawing, it))
  if judge(answer, drawing) == :accepted { return none }
  proof if (every it: Place { answer.at(it) == drawing.at(it) }) {
    same_parts_behave_alike(answer, drawing)
  }

  place = Place.all.first_where(it => drawing.at(it) != answer.at(it))
    else panic("the same parts behave alike")
  wrong = drawing.at(place) else return :draw(try answer.at(place))
  right = answer.at(place) else return :rub_out(wrong)
  :swap(wrong, right)
}

fn distance(drawing: Circuit, answer: Circuit) -> Int {
  Place.all.count(place => drawing.at(place) != answer.at(place))
}

// No answer is nearer than this one, and the correction mends the first place that differs from it.
spec fn leads_to(answer: Circuit, made: Correction, drawing: Circuit, answers: [Circuit]) -> Bool {
  made.after() == answer.at(made.place())
    and (every place: Place {
      Int(place) >= Int(made.place()) or drawing.at(place) == answer.at(place)
    })
    and (every other in answers { distance(drawing, answer) <= distance(drawing, other) })
}

spec fn after_hints(drawing: Circuit, answers: [Circuit], presses: Size) -> Circuit {
  if presses == 0 { return drawing }
  made = next_correction(drawing, answers) else return drawing
  after_hints(made.apply(drawing), answers, presses - 1)
}

// With enough readings, Hint is unavailable just for a drawing that would be judged right, and ten
// presses make any drawing so. The list need only have a circuit that behaves like the tin.
pub proof fn ten_hints_are_enough(
  listed: List<Circuit>,
  notebook: [Measurement],
  contents: Circuit,
  drawing: Circuit,
) {
  require listed.any(it => behave_alike(it, contents))
  require every taken in notebook { explains(contents, taken) }
  claim if deduce(listed, notebook) returns deduced and is_settled(deduced.suspects) {
    answers = answers_among(deduced.suspects)
    (next_correction(drawing, answers) is none) == (judge(contents, drawing) == :accepted)
      and judge(contents, after_hints(drawing, answers, 10)) == :accepted
  }

  if deduce(listed, notebook) returns deduced and is_settled(deduced.suspects) {
    answers = answers_among(deduced.suspects)

    // The tin is like one of the suspects, and they all behave alike.
    prove deduced.suspects.any(it => behave_alike(it, contents))
    prove not answers.is_empty() and (every it in answers { behave_alike(it, contents) })
    hints_run_out(drawing, answers, 10)
  }
}

proof fn hints_run_out(drawing: Circuit, answers: [Circuit], presses: Size) {
  require answers.any(it => distance(drawing, it) <= presses)
  claim next_correction(after_hints(drawing, answers, presses), answers) is none

  if next_correction(drawing, answers) is some(made) {
    next = made.apply(drawing)
    prove every it in answers {
      if leads_to(it, made, drawing, answers) { distance(next, it) < distance(drawing, it) }
    } by {
      one_step_nearer(drawing, next, it, made.place())
    }

    hints_run_out(next, answers, presses - 1)
  }
}

proof fn one_step_nearer(drawing: Circuit, next: Circuit, answer: Circuit, mended: Place) {
  require every place: Place { place == mended or next.at(place) == drawing.at(place) }
  claim if next.at(mended) == answer.at(mended) and drawing.at(mended) != answer.at(mended) {
    distance(next, answer) < distance(drawing, answer)
  }
}
