// What a press of Hint does, and how long that stays worth showing.
import ../rules/circuit { Circuit }
import ../rules/correction { Correction, answers_among, next_correction }
import ../rules/deduction { most_telling }
import ../rules/hookup { Hookup }
import ../rules/shelf { Tin }
import ../session
import ./measuring
import ./saving
import ./sketching

live answers = answers_among(session.deduced.suspects)
pub live correction = next_correction(session.drawing, @answers)

// A correction comes with the drawing as it left it.
pub type Hint = hookup(Hookup) | correction(made: Correction, drawn: Circuit)

data Given { hint: Hint, tin: Tin, batch: Int }

var last_given: Given? = none

// The last hint, for as long as it's still true.
pub live standing = if @last_given is some(given) and still_stands(given) {
  given.hint
} else {
  none
}

// A hint stands while its hookup waits on the bench to be read, or the drawing is as it was left.
fn still_stands(given: Given) -> Bool {
  if (given.tin, given.batch) != (session.tin, session.batch) { return false }
  match given.hint {
    :hookup(hookup) => hookup == measuring.hooked and measuring.meter is none
    :correction(_, drawn) => drawn == session.drawing
  }
}

// It doesn't come back if the same hookup or drawing does.
task forget_hint {
  run while @standing is none

  @last_given = none
}

// This changes with each hint, so that its note starts its eight seconds afresh, even if the words
// are the same. It has nothing to do with the stars.
pub var note_key = 0

pub fn give() {
  if @correction is some(correction) { correct_drawing(correction) } else { suggest_hookup() }
}

// The change and its price are saved together, and Undo takes back only the change.
fn correct_drawing(correction: Correction) {
  earlier = saving.seen
  next = correction.apply(session.drawing)
  is_done = saving.work_on(earlier, work => {
    work.take_hint()
    work.draw(next)
  })

  if not is_done { return }
  sketching.remember(earlier.entry.attempt.drawing)
  announce(:correction(correction, session.drawing))
}

// Sets up the most telling hookup, and leaves the student to read it.
fn suggest_hookup() {
  hookup = most_telling(session.deduced.suspects) else return
  if saving.work_on(saving.seen, work => work.take_hint()) {
    measuring.hook_up(hookup)
    announce(:hookup(hookup))
  }
}

fn announce(hint: Hint) {
  @last_given = Given { hint, tin: session.tin, batch: session.batch }
  @note_key += 1
}
