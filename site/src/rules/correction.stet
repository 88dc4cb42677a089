// Hints for the drawing. Like deduction, this never sees inside the tin.
import ./circuit { Branch, Circuit, Place }
import ./deduction { is_settled }
import ./judge { judge }
import ./stock { has_no_idle_part }

pub type Correction = draw(Branch) | rub_out(Branch) | swap(wrong: Branch, right: Branch)

pub fn Correction.place(self) -> Place {
  match self {
    :draw(branch) | :rub_out(branch) | :swap(_, branch) => branch.place
  }
}

pub fn Correction.apply(self, take drawing: Circuit) -> Circuit {
  match self {
    :draw(right) | :swap(_, right) => drawing.adding(right)
    :rub_out(wrong) => drawing.without(wrong.place)
  }
}

// The circuits that hints may lead to. There are none until there are enough readings.
pub fn answers_among(suspects: [Circuit]) -> List<Circuit> {
  if not is_settled(suspects) { return [] }

  // No tin has an idle part, unless its save was edited by hand.
  possible = suspects.filter(suspect => has_no_idle_part(suspect))
  if possible.is_empty() { copy suspects } else { possible }
}

// Leads to the nearest answer, so as to keep all it can of the student's own work.
pub fn next_correction(drawing: Circuit, answers: [Circuit]) -> Correction? {
  answer = try answers.min_by(it => distance(drawing, it))
  if judge(answer, drawing) == :accepted { return none }
  place = try Place.all.first_where(it => drawing.at(it) != answer.at(it))
  wrong = drawing.at(place) else return :draw(try answer.at(place))
  right = answer.at(place) else return :rub_out(wrong)
  :swap(wrong, right)
}

fn distance(drawing: Circuit, answer: Circuit) -> Int {
  Place.all.count(place => drawing.at(place) != answer.at(place))
}
