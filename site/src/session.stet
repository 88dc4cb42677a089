// The tin in hand, and what follows from the work on it. The modules in session/ make the changes.
import ./rules/deduction { deduce, is_settled }
import ./session/saving

pub live tin = saving.seen.tin
pub live batch = saving.seen.entry.batch
pub live attempt = saving.seen.entry.attempt
pub live stock = @tin.stock()
pub live drawing = @attempt.drawing
pub live measurements = @attempt.measurements()
pub live opened = @attempt.opened()

pub live circuits = @stock.circuits()
pub live deduced = deduce(@circuits, @measurements)
pub live knows_enough = is_settled(@deduced.suspects)
