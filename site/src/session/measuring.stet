// The hookup on the bench, and its reading. Each tab has its own hookup, which isn't saved.
import widgets/toasts
import ../rules/hookup { Clip, Hookup, Span, Terminal }
import ../session
import ./saving

const first_hookup = Hookup { red: :a, black: :b }

pub var hooked = first_hookup
pub live meter = session.attempt.meter(@hooked)

pub fn hook_up(hookup: Hookup) { @hooked = hookup }
pub fn reset_hookup() { @hooked = first_hookup }

pub fn move_clip(clip: Clip, terminal: Terminal) { @hooked = @hooked.moving(clip, terminal) }

pub fn toggle_lead(span: Span) {
  match @hooked.toggling(span) {
    some(toggled) => @hooked = toggled
    none => toasts.show("Both spare leads are in use. Take one off first.")
  }
}

pub fn measure() {
  hookup = @hooked
  saving.work_on(saving.seen, work => work.measure(hookup))
}
