// The keyboard's shortcuts.
import widgets/shortcuts { Command }
import ./session

pub type Shortcut = measure | swap_clips | undo | redo

pub const commands: List<Command<Shortcut>> = [
  Command { id: :measure, label: "Take a reading", keys: "r" },
  Command { id: :swap_clips, label: "Swap the clips", keys: "s" },
  Command { id: :undo, label: "Undo", keys: "mod+z" },
  Command { id: :redo, label: "Redo", keys: "mod+shift+z" },
]

pub fn run(shortcut: Shortcut) {
  match shortcut {
    :measure => session.measure()
    :swap_clips => session.hook_up(session.hooked.reversed())
    :undo => session.undo_drawing()
    :redo => session.redo_drawing()
  }
}
