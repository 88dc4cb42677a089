// The tool in hand, the changes that it makes to the drawing, and Undo.
import extra/undo
import ../rules/circuit { Circuit, Place }
import ../rules/pencil { Tool }
import ../session
import ./saving

pub var tool = Tool.pencil(:resistor(1))
pub var history = undo.History<Circuit>.new()

pub fn choose_tool(chosen: Tool) { @tool = chosen }

pub fn use_tool(place: Place) { redraw(@tool.apply(session.drawing, place)) }
pub fn clear_drawing() { redraw(Circuit()) }

fn redraw(next: Circuit) {
  if session.attempt.is_open or next == session.drawing { return }
  remember(session.drawing)
  save_drawing(next)
}

// Adds a step to Undo, which will bring this drawing back.
pub fn remember(earlier: Circuit) { @history.record(earlier) }

// Undo mustn't reach back to another tin, under an opened lid, or over another tab's work.
pub fn forget_history() { @history.clear() }

pub fn undo_drawing() {
  var circuit = copy session.drawing
  if @history.undo(edit circuit) { save_drawing(circuit) }
}

pub fn redo_drawing() {
  var circuit = copy session.drawing
  if @history.redo(edit circuit) { save_drawing(circuit) }
}

fn save_drawing(circuit: Circuit) { saving.work_on(saving.seen, work => work.draw(circuit)) }
