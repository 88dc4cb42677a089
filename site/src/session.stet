// The page's state, and the only functions that change it.
import storage
import widgets/toasts
import ./rules/hookup { Clip, Hookup, Span, Terminal }
import ./rules/progress { Progress }

const first_hookup = Hookup { red: :a, black: :b }

live saved = storage.slot("sealed-tin", Progress())

pub live tin = @saved.value.tin
pub live entry = @saved.value.entry(@tin)
pub live attempt = @entry.attempt

pub var hooked = first_hookup
pub live meter = @attempt.meter(@hooked)

pub fn hook_up(hookup: Hookup) { @hooked = hookup }

pub fn move_clip(clip: Clip, terminal: Terminal) { @hooked = @hooked.moving(clip, terminal) }

pub fn toggle_lead(span: Span) {
  match @hooked.toggling(span) {
    some(toggled) => @hooked = toggled
    none => toasts.show("Both spare leads are in use. Take one off first.")
  }
}

pub fn measure() {
  (chosen, hookup) = (@tin, @hooked)
  @saved.change(it => it.work_on(chosen, work => work.measure(hookup)))
}
