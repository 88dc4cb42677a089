// Choosing a tin, prying it open and swapping it, with what each does to the hookup and to Undo.
import ../rules/shelf { Tin }
import ../session
import ./measuring
import ./saving { Seen }
import ./sketching

pub fn choose(chosen: Tin) {
  if chosen == session.tin { return }
  saving.choose_tin(chosen)
  sketching.forget_history()
  measuring.reset_hookup()
}

// Returns whether the lid came off.
pub fn pry(agreed: Seen) -> Bool {
  if not saving.work_on(agreed, work => work.pry()) { return false }
  sketching.forget_history()
  if session.opened?.verdict is some(:exposed(hookup)) { measuring.hook_up(hookup) }
  true
}

pub fn take_next_batch() {
  if saving.replace_tin(saving.seen) { measuring.reset_hookup() }
}
