// The page's state, and the only functions that change it.
import extra/undo
import widgets/toasts
import ./rules/circuit { Circuit, Place }
import ./rules/correction { Correction, answers_among, next_correction }
import ./rules/deduction { deduce, is_settled, most_telling }
import ./rules/hookup { Clip, Hookup, Span, Terminal }
import ./rules/pencil { Tool }
import ./rules/shelf { Tin }
import ./session/saving { Seen }

const first_hookup = Hookup { red: :a, black: :b }

pub live tin = saving.seen.tin
pub live batch = saving.seen.entry.batch
pub live attempt = saving.seen.entry.attempt
pub live stock = @tin.stock()
pub live drawing = @attempt.drawing
pub live measurements = @attempt.measurements()
pub live opened = @attempt.opened()

pub live circuits = @stock.circuits()
pub live deduced = deduce(@circuits, @measurements)
pub live knows_enough = is_settled(@deduced.suspects)
live answers = answers_among(@deduced.suspects)
pub live correction = next_correction(@drawing, @answers)

pub var hooked = first_hookup
pub live meter = @attempt.meter(@hooked)

pub var tool = Tool.pencil(:resistor(1))
pub var history = undo.History<Circuit>.new()

data Sheet { tin: Tin, batch: Int, drawing: Circuit }

live sheet = Sheet { tin: @tin, batch: @batch, drawing: @drawing }

pub type Hint = hookup(Hookup) | correction(Correction)

// What the last hint did, and the sheet as it left it.
var hinted: (Hint, Sheet)? = none
pub var hints_given = 0

// A hint lasts while its hookup waits on the bench to be read, or the sheet is as it was left.
pub live last_hint = match @hinted {
  some((:hookup(hookup), left))
    if (left.tin, left.batch) == (@tin, @batch) and hookup == @hooked and @meter is none =>
      Hint.hookup(hookup)
  some((:correction(made), left)) if left == @sheet => Hint.correction(made)
  else => none
}

// It doesn't come back if the same hookup or drawing does.
task forget_hint {
  run while @last_hint is none

  @hinted = none
}

pub fn hook_up(hookup: Hookup) { @hooked = hookup }

pub fn move_clip(clip: Clip, terminal: Terminal) { @hooked = @hooked.moving(clip, terminal) }

pub fn toggle_lead(span: Span) {
  match @hooked.toggling(span) {
    some(toggled) => @hooked = toggled
    none => toasts.show("Both spare leads are in use. Take one off first.")
  }
}

pub fn measure() {
  hookup = @hooked
  saving.work_on(saving.seen, work => work.measure(hookup))
}

pub fn take_hint() {
  if @correction is some(correction) { correct_drawing(correction) } else { suggest_hookup() }
}

// The change and its price are saved together, and Undo takes back only the change.
fn correct_drawing(correction: Correction) {
  earlier = saving.seen
  next = correction.apply(@drawing)
  is_done = saving.work_on(earlier, work => {
    work.take_hint()
    work.draw(next)
  })

  if not is_done { return }
  @history.record(earlier.entry.attempt.drawing)
  announce(:correction(correction))
}

// Sets up the most telling hookup, and leaves the student to read it.
fn suggest_hookup() {
  hint = most_telling(@deduced.suspects) else return
  if saving.work_on(saving.seen, work => work.take_hint()) {
    @hooked = hint
    announce(:hookup(hint))
  }
}

fn announce(hint: Hint) {
  @hinted = (hint, @sheet)
  @hints_given += 1
}

pub fn choose_tool(chosen: Tool) { @tool = chosen }

pub fn use_tool(place: Place) { redraw(@tool.apply(@drawing, place)) }
pub fn clear_drawing() { redraw(Circuit()) }

fn redraw(next: Circuit) {
  if @attempt.is_open or next == @drawing { return }
  @history.record(@drawing)
  save_drawing(next)
}

pub fn forget_history() { @history.clear() }

pub fn undo_drawing() {
  var circuit = copy @drawing
  if @history.undo(edit circuit) { save_drawing(circuit) }
}

pub fn redo_drawing() {
  var circuit = copy @drawing
  if @history.redo(edit circuit) { save_drawing(circuit) }
}

fn save_drawing(circuit: Circuit) { saving.work_on(saving.seen, work => work.draw(circuit)) }

// Returns whether the lid came off.
pub fn pry(agreed: Seen) -> Bool {
  if not saving.work_on(agreed, work => work.pry()) { return false }
  @history.clear()
  if @opened?.verdict is some(:exposed(hookup)) { @hooked = hookup }
  true
}

pub fn take_fresh_tin() {
  if saving.replace_tin(saving.seen) { @hooked = first_hookup }
}

pub fn choose_tin(chosen: Tin) {
  if chosen == @tin { return }
  saving.choose_tin(chosen)
  @history.clear()
  @hooked = first_hookup
}
