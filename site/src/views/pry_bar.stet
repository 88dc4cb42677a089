// The button that opens the tin, and what can be said of the drawing before that.
import widgets/dialog
import ../rules/doubt { Doubt, count_unexplained, doubt_about }
import ../session
import ../session/saving
import ../session/tins
import ./verdict_guard

live unexplained = count_unexplained(session.drawing, session.measurements)
live doubt = doubt_about(session.drawing, session.measurements, session.deduced.suspects)

pub view PryBar() {
  count = session.measurements.size
  is_listed = session.stock.allows(session.drawing)

  <footer>
    <ul>
      <li class.done={count > 0 and @unexplained == 0}>
        if count == 0 {
          "No readings to explain yet"
        } else {
          "Explains {count - @unexplained} of {count.with_noun("reading", "readings")}"
        }
      </li>
      <li class.done={is_listed}>
        if is_listed { "Matches the list of parts" } else { "Doesn't match the list of parts" }
      </li>
    </ul>
    <button class.ready={@doubt is none} on.click={await pry()}>"Pry off the lid"</button>
  </footer>
}

// Prying can't be undone, so this asks first if the drawing is bound to be wrong, or is a guess.
fn pry() {
  asked_about = saving.seen
  if @doubt is some(doubt) {
    is_sure = await dialog.confirm(
      "Pry it off anyway?",
      detail: "{warning(doubt)} The lid won't go back on.",
      accept: "Pry it off",
      decline: "Keep working",
    )

    if not is_sure { return }
  }

  if tins.pry(asked_about) { verdict_guard.start() }
}

fn warning(about: Doubt) -> Text {
  match about {
    :nothing_drawn => "You haven't drawn anything."
    :disagrees(count) => "Your drawing disagrees with {count.with_noun("reading", "readings")}."
    :unsettled => "Circuits that behave differently still fit your readings."
    :unlisted => "Nothing that the list allows behaves like your drawing."
  }
}
