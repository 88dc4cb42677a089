// What's kept in the browser, and the only ways to change it.
import storage
import widgets/toasts
import ../rules/attempt { Attempt }
import ../rules/progress { Entry, Progress, Stars, is_damaged, read_save }
import ../rules/shelf { Tin }
import ./sketching

const slot_key = "sealed-tin"

// Older pages saved in :local, where a crash can undo a minute's work. It's read until there's a
// save in :unsent, and is never written.
live older = storage.slot(slot_key, Progress(), from_text: read_save)

live saved = storage.slot(
  slot_key,
  @older.value,
  from_text: read_save,
  area: :unsent,
  on.outside_change: sketching.forget_history(),
)

task warn_of_damage {
  save = Storage.get(:unsent, slot_key) else Storage.get(:local, slot_key) else return
  if is_damaged(save) {
    toasts.show("Some of your saved work couldn't be read.", kind: :warning, duration: 0s)
  }
}

// What a student has in front of them: the chosen tin, and their work on it.
pub data Seen { tin: Tin, entry: Entry }

fn seen_in(progress: Progress) -> Seen {
  Seen { tin: progress.tin, entry: progress.entry(progress.tin) }
}

pub live seen = seen_in(@saved.value)

pub live total_stars = @saved.value.total_stars()
pub fn best_stars(shelved: Tin) -> Stars { @saved.value.entry(shelved).best }

pub fn choose_tin(chosen: Tin) { @saved.change(it => it.tin = chosen) }

// Every change to a tin goes through here, since another tab may have saved since `earlier`. If it
// has, this does nothing, says so, and returns false.
fn change_tin(earlier: Seen, change: pure fn(edit Progress)) -> Bool {
  is_done = @saved.change(it => {
    if earlier != seen_in(it) { return false }
    change(edit it)
    true
  })

  if not is_done {
    toasts.show("Another tab has changed your work, so nothing was done.")
  }

  is_done
}

pub fn work_on(earlier: Seen, change: pure fn(edit Attempt)) -> ignorable Bool {
  change_tin(earlier, it => it.work_on(earlier.tin, change))
}

pub fn replace_tin(earlier: Seen) -> Bool { change_tin(earlier, it => it.replace(earlier.tin)) }

// It's saved apart from the work, so that switching it in one tab doesn't clear Undo in another.
live working_switch = storage.slot("shows-working", false, area: :unsent)
pub live shows_working = @working_switch.value

pub fn show_working(is_on: Bool) { @working_switch.set(is_on) }
