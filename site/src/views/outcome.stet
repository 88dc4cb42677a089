// The verdict, once the lid is off.
import ../rules/attempt { Opened }
import ../rules/circuit { Circuit }
import ../rules/hookup { Hookup }
import ../rules/progress { score }
import ../rules/solver { reading }
import ../session
import ../session/measuring
import ../session/tins
import ./verdict_guard { GuardedButton }

pub view Outcome(opened: Opened) {
  is_right = opened.verdict == :accepted

  <section
    class="paper light outcome"
    class.right={is_right}
    aria-label="Verdict"
    tabindex="-1"
    autofocus
  >
    match opened.verdict {
      :accepted => <Accepted contents={opened.contents}/>
      :exposed(hookup) => <Exposed contents={opened.contents} hookup={hookup}/>
    }
    <p class="inventory">
      for index, branch in opened.contents.branches {
        if index == 0 { "Inside: " } else { ", " }
        <span>{branch.label()}</span>
      }
      "."
    </p>
    <div class="row">
      <GuardedButton class.primary={not is_right} on.press={tins.take_next_batch()}>
        "Another of these"
      </GuardedButton>
      if session.tin.next() is some(next) {
        <GuardedButton class.primary={is_right} on.press={tins.choose(next)}>
          "Next: {next.title}"
        </GuardedButton>
      }
    </div>
  </section>
}

view Accepted(contents: Circuit) {
  drawn = session.drawing.branches
  is_same = drawn.size == contents.branches.size and drawn.all(it => contents.branches.has(it))
  earned = score(session.attempt, session.tin.par())

  <h2>
    if is_same { "That's it, part for part!" } else { "Different inside, and just as right!" }
  </h2>
  <p>"No hookup can tell your drawing from the tin."</p>
  <ul class="stars">
    <li class="earned">"Solved"</li>
    <li class.earned={earned.is_within_par}>
      if earned.is_within_par { "Within par" } else { "Over par" }
    </li>
    <li class.earned={earned.is_unaided}>
      if earned.is_unaided { "No hints" } else { "Took a hint" }
    </li>
  </ul>
}

view Exposed(contents: Circuit, hookup: Hookup) {
  <h2>"Not quite. One hookup gives it away."</h2>
  <button
    class="exposing"
    aria-pressed={measuring.hooked == hookup}
    on.click={measuring.hook_up(hookup)}
  >
    "Hook up {hookup.label()}"
  </button>
  <dl>
    <div><dt>"The tin reads"</dt><dd>"{reading(contents, hookup).text()} mA"</dd></div>
    <div><dt>"Your drawing reads"</dt><dd>"{reading(session.drawing, hookup).text()} mA"</dd></div>
  </dl>
}
