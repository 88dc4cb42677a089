// The buttons below the bench, which set up a hookup, take its reading and give a hint, and the
// caption that says what the reading means.
import icons { Icon }
import ../rules/fraction { Fraction }
import ../rules/hookup { Clip, spans, terminals }
import ../rules/likeness { likeness_of }
import ../session
import ../session/hints
import ../session/measuring
import ./hint_note { HintNote }

pub view Controls() {
  <div class="bench-buttons">
    <div class="clips">
      <ClipButtons clip={:red} title="Red +"/>
      <button
        class="icon ghost"
        aria-label="Swap the clips"
        on.click={measuring.hook_up(measuring.hooked.reversed())}
      >
        <Icon name={icons.arrow_left_right}/>
      </button>
      <ClipButtons clip={:black} title="Black −"/>
    </div>
    <LeadButtons/>
    if session.attempt.is_open {
      <p class="free">"With the lid off, readings are free. Watch where the current goes."</p>
    } else {
      <Actions/>
    }
  </div>
  <p class="caption" role="status">{caption(measuring.meter, measuring.hooked.is_short())}</p>
}

view Actions() {
  <div class="actions">
    <button
      class="primary"
      aria-disabled={measuring.meter is not none}
      on.click={measuring.measure()}
    >
      <Icon name={icons.gauge}/>"Take a reading"
    </button>
    <button
      class="take-hint"
      data-tip={hint_tip()}
      disabled={session.knows_enough and hints.correction is none}
      on.click={hints.give()}
    >
      <Icon name={icons.lightbulb}/>
      if session.attempt.took_hint { "Hint (free)" } else { "Hint (costs a star)" }
    </button>
    <HintNote/>
  </div>
}

fn hint_tip() -> Text {
  if not session.knows_enough { return "Sets up a telling hookup" }
  if hints.correction is none { return "There's nothing left to put right" }
  "Puts one place in your drawing right"
}

view ClipButtons(clip: Clip, title: Str) {
  <div class="choices" role="group" aria-label={title}>
    <span>{title}</span>
    for terminal in terminals {
      <button
        class={clip.name}
        aria-label="Put the {clip.name} clip on {terminal.label}"
        aria-pressed={measuring.hooked.terminal_of(clip) == terminal}
        on.click={measuring.move_clip(clip, terminal)}
      >
        {terminal.label}
      </button>
    }
  </div>
}

view LeadButtons() {
  <div class="choices" role="group" aria-label="Spare leads">
    <span>"Bridge"</span>
    for span in spans {
      <button
        class={if measuring.hooked.green == span { "green" } else { "yellow" }}
        aria-label="Bridge {span.label()}"
        aria-pressed={measuring.hooked.bridges(span)}
        on.click={measuring.toggle_lead(span)}
      >
        {span.label()}
      </button>
    }
  </div>
}

fn caption(meter: Fraction?, is_short: Bool) -> Text {
  if is_short {
    return "The spare leads short the battery. That's harmless, but tells you nothing."
  }

  milliamps = meter else return "Drag a clip to move it, or drag between terminals to bridge them."
  meaning = match likeness_of(milliamps) {
    :no_path => "there's no way from red to black"
    :wire => "from red to black, the tin acts like a plain wire"
    :resistor(kilohms) => "from red to black, the tin acts like {kilohms.text()} kΩ"
  }

  "{milliamps.text()} mA: {meaning}."
}
