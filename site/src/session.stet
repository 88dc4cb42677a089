// The page's state, and the only functions that change it.
import ./rules/circuit { Circuit }
import ./rules/correction { Correction, answers_among, next_correction }
import ./rules/deduction { deduce, is_settled, most_telling }
import ./rules/hookup { Hookup }
import ./rules/shelf { Tin }
import ./session/measuring
import ./session/saving
import ./session/sketching

pub live tin = saving.seen.tin
pub live batch = saving.seen.entry.batch
pub live attempt = saving.seen.entry.attempt
pub live stock = @tin.stock()
pub live drawing = @attempt.drawing
pub live measurements = @attempt.measurements()
pub live opened = @attempt.opened()

pub live circuits = @stock.circuits()
pub live deduced = deduce(@circuits, @measurements)
pub live knows_enough = is_settled(@deduced.suspects)
live answers = answers_among(@deduced.suspects)
pub live correction = next_correction(@drawing, @answers)

data Sheet { tin: Tin, batch: Int, drawing: Circuit }

live sheet = Sheet { tin: @tin, batch: @batch, drawing: @drawing }

pub type Hint = hookup(Hookup) | correction(Correction)

// What the last hint did, and the sheet as it left it.
var hinted: (Hint, Sheet)? = none
pub var hints_given = 0

// A hint lasts while its hookup waits on the bench to be read, or the sheet is as it was left.
pub live last_hint = match @hinted {
  some((:hookup(hookup), left))
    if (left.tin, left.batch) == (@tin, @batch)
      and hookup == measuring.hooked
      and measuring.meter is none => Hint.hookup(hookup)
  some((:correction(made), left)) if left == @sheet => Hint.correction(made)
  else => none
}

// It doesn't come back if the same hookup or drawing does.
task forget_hint {
  run while @last_hint is none

  @hinted = none
}

pub fn take_hint() {
  if @correction is some(correction) { correct_drawing(correction) } else { suggest_hookup() }
}

// The change and its price are saved together, and Undo takes back only the change.
fn correct_drawing(correction: Correction) {
  earlier = saving.seen
  next = correction.apply(@drawing)
  is_done = saving.work_on(earlier, work => {
    work.take_hint()
    work.draw(next)
  })

  if not is_done { return }
  sketching.remember(earlier.entry.attempt.drawing)
  announce(:correction(correction))
}

// Sets up the most telling hookup, and leaves the student to read it.
fn suggest_hookup() {
  hint = most_telling(@deduced.suspects) else return
  if saving.work_on(saving.seen, work => work.take_hint()) {
    measuring.hook_up(hint)
    announce(:hookup(hint))
  }
}

fn announce(hint: Hint) {
  @hinted = (hint, @sheet)
  @hints_given += 1
}
