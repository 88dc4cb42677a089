// The keyboard's shortcuts.
import widgets/shortcuts { Command }
import ./session/measuring
import ./session/sketching

pub type Shortcut = measure | swap_clips | undo | redo

pub const commands: List<Command<Shortcut>> = [
  Command { id: :measure, label: "Take a reading", keys: "r" },
  Command { id: :swap_clips, label: "Swap the clips", keys: "s" },
  Command { id: :undo, label: "Undo", keys: "mod+z" },
  Command { id: :redo, label: "Redo", keys: "mod+shift+z" },
]

pub fn run(shortcut: Shortcut) {
  match shortcut {
    :measure => measuring.measure()
    :swap_clips => measuring.hook_up(measuring.hooked.reversed())
    :undo => sketching.undo_drawing()
    :redo => sketching.redo_drawing()
  }
}
