// Says what a hint did. On a phone the sheet may be out of sight and a toast may cover the button,
// so this floats below the bench's buttons, or above them all if the window ends there.
import widgets/floating
import ../rules/circuit { Branch }
import ../rules/correction { Correction }
import ../session/hints { Hint }

pub view HintNote() {
  <div role="status">
    if hints.standing is some(hint) { <Note key={hints.note_key} text={words_for(hint)}/> }
  </div>
}

view Note(text: Str) {
  var is_fresh = true

  task fade {
    await sleep(8s)
    @is_fresh = false
  }

  if @is_fresh {
    <floating.Panel id="hint-note" popup_class="hint-note" anchor={:element(".bench-buttons")}>
      {text}
    </floating.Panel>
  }
}

fn words_for(hint: Hint) -> Text {
  match hint {
    :hookup(hookup) => "{hookup.label()} is a telling hookup. Take a reading."
    :correction(made, _) => report(made)
  }
}

fn report(made: Correction) -> Text {
  match made {
    :draw(right) => "Drew {with_article(right)}"
    :rub_out(wrong) => "Rubbed out the {wrong.label()}"
    :swap(wrong, right) if wrong.part == :diode and right.part == :diode =>
      "Turned the diode round, to point from {right.from().label} to {right.to().label}"
    :swap(wrong, right) => "Swapped the {wrong.part.label()} for {with_article(right)}"
  }
}

fn with_article(branch: Branch) -> Text {
  if branch.part is :resistor(_) { branch.label() } else { "a {branch.label()}" }
}
