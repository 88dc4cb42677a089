// The page's state, and the only functions that change it.
import storage
import extra/undo
import widgets/toasts
import ./rules/circuit { Circuit, Place }
import ./rules/correction { Correction, answers_among, next_correction }
import ./rules/deduction { deduce, is_settled, most_telling }
import ./rules/hookup { Clip, Hookup, Span, Terminal }
import ./rules/pencil { Tool }
import ./rules/progress { Entry, Progress, Stars, is_damaged, read_save }
import ./rules/shelf { Tin }

const first_hookup = Hookup { red: :a, black: :b }
const save_key = "sealed-tin"

// Older pages saved in :local, where a crash can undo a minute's work. It's read until there's a
// save in :unsent, and is never written.
live older = storage.slot(save_key, Progress(), from_text: read_save)

live saved = storage.slot(
  save_key,
  @older.value,
  from_text: read_save,
  area: :unsent,
  on.outside_change: @history.clear(),
)

task warn_of_damage {
  save = Storage.get(:unsent, save_key) else Storage.get(:local, save_key) else return
  if is_damaged(save) {
    toasts.show("Some of your saved work couldn't be read.", kind: :warning, duration: 0s)
  }
}

pub live tin = @saved.value.tin
pub live entry = @saved.value.entry(@tin)
pub live attempt = @entry.attempt
pub live stock = @tin.stock()
pub live drawing = @attempt.drawing
pub live measurements = @attempt.measurements()
pub live opened = @attempt.opened()

// What a student had in front of them when they chose to do something.
pub data Seen { tin: Tin, entry: Entry }

pub live seen = Seen { tin: @tin, entry: @entry }

pub live total_stars = @saved.value.total_stars()
pub fn best_stars(shelved: Tin) -> Stars { @saved.value.entry(shelved).best }

pub live circuits = @stock.circuits()
pub live deduced = deduce(@circuits, @measurements)
pub live knows_enough = is_settled(@deduced.suspects)
live answers = answers_among(@deduced.suspects)
pub live correction = next_correction(@drawing, @answers)

pub var hooked = first_hookup
pub live meter = @attempt.meter(@hooked)

// It's saved apart from the work, so that switching it in one tab doesn't clear Undo in another.
live working_switch = storage.slot("shows-working", false, area: :unsent)
pub live shows_working = @working_switch.value

pub var tool = Tool.pencil(:resistor(1))
pub var history = undo.History<Circuit>.new()

data Sheet { tin: Tin, batch: Int, drawing: Circuit }

live sheet = Sheet { tin: @tin, batch: @entry.batch, drawing: @drawing }

pub type Hint = hookup(Hookup) | correction(Correction)

// What the last hint did, and the sheet as it left it.
var hinted: (Hint, Sheet)? = none
pub var hints_given = 0

// A hint lasts while its hookup waits on the bench to be read, or the sheet is as it was left.
pub live last_hint = match @hinted {
  some((:hookup(hookup), left))
    if (left.tin, left.batch) == (@tin, @entry.batch) and hookup == @hooked and @meter is none =>
      Hint.hookup(hookup)
  some((:correction(made), left)) if left == @sheet => Hint.correction(made)
  else => none
}

// It doesn't come back if the same hookup or drawing does.
task forget_hint {
  run while @last_hint is none

  @hinted = none
}

// Every change to a tin goes through here, since another tab may have saved since `earlier`.
fn change_tin(earlier: Seen, change: pure fn(edit Progress, Tin)) -> ignorable Bool {
  is_done = @saved.change(it => {
    if earlier != (Seen { tin: it.tin, entry: it.entry(it.tin) }) { return false }
    change(edit it, earlier.tin)
    true
  })

  if not is_done {
    toasts.show("Another tab has changed your work, so nothing was done.")
  }

  is_done
}

pub fn show_working(is_on: Bool) { @working_switch.set(is_on) }

pub fn hook_up(hookup: Hookup) { @hooked = hookup }

pub fn move_clip(clip: Clip, terminal: Terminal) { @hooked = @hooked.moving(clip, terminal) }

pub fn toggle_lead(span: Span) {
  match @hooked.toggling(span) {
    some(toggled) => @hooked = toggled
    none => toasts.show("Both spare leads are in use. Take one off first.")
  }
}

pub fn measure() {
  hookup = @hooked
  change_tin(@seen, (it, chosen) => it.work_on(chosen, work => work.measure(hookup)))
}

pub fn take_hint() {
  if @correction is some(correction) { correct_drawing(correction) } else { suggest_hookup() }
}

// The change and its price are saved together, and Undo takes back only the change.
fn correct_drawing(correction: Correction) {
  earlier = @seen
  next = correction.apply(@drawing)
  is_done = change_tin(earlier, (it, chosen) => it.work_on(chosen, work => {
    work.take_hint()
    work.draw(next)
  }))

  if not is_done { return }
  @history.record(earlier.entry.attempt.drawing)
  announce(:correction(correction))
}

// Sets up the most telling hookup, and leaves the student to read it.
fn suggest_hookup() {
  hint = most_telling(@deduced.suspects) else return
  if change_tin(@seen, (it, chosen) => it.work_on(chosen, work => work.take_hint())) {
    @hooked = hint
    announce(:hookup(hint))
  }
}

fn announce(hint: Hint) {
  @hinted = (hint, @sheet)
  @hints_given += 1
}

pub fn choose_tool(chosen: Tool) { @tool = chosen }

pub fn use_tool(place: Place) { redraw(@tool.apply(@drawing, place)) }
pub fn clear_drawing() { redraw(Circuit()) }

fn redraw(next: Circuit) {
  if @attempt.is_open or next == @drawing { return }
  @history.record(@drawing)
  save_drawing(next)
}

pub fn undo_drawing() {
  var circuit = copy @drawing
  if @history.undo(edit circuit) { save_drawing(circuit) }
}

pub fn redo_drawing() {
  var circuit = copy @drawing
  if @history.redo(edit circuit) { save_drawing(circuit) }
}

fn save_drawing(circuit: Circuit) {
  change_tin(@seen, (it, chosen) => it.work_on(chosen, work => work.draw(circuit)))
}

// Returns whether the lid came off.
pub fn pry(agreed: Seen) -> Bool {
  if not change_tin(agreed, (it, chosen) => it.work_on(chosen, work => work.pry())) { return false }
  @history.clear()
  if @opened?.verdict is some(:exposed(hookup)) { @hooked = hookup }
  true
}

pub fn take_fresh_tin() {
  if change_tin(@seen, (it, chosen) => it.replace(chosen)) { @hooked = first_hookup }
}

pub fn choose_tin(chosen: Tin) {
  if chosen == @tin { return }
  @saved.change(it => it.tin = chosen)
  @history.clear()
  @hooked = first_hookup
}
