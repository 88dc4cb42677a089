// How to play, and the little electronics that it takes.
import widgets/dialog
import widgets/shortcuts
import ../keys
import ../rules/circuit { Part }
import ./parts { Symbol }

pub view HelpDialog(on.close) {
  <dialog.Dialog aria-label="How it works" class="help light" on.close={on.close()}>
    <header>
      <h2>"How it works"</h2>
      <button class="ghost" on.click={on.close()}>"Close"</button>
    </header>
    <p>
      "Each part in a tin joins two terminals, or in some tins a terminal and a hidden solder tag. No two parts join the same pair. A tin never holds a part that no hookup could detect."
    </p>
    <Legend part={:resistor(1)} name="A resistor" text="limits the current, equally both ways."/>
    <Legend
      part={:diode}
      name="A diode"
      text="is a wire the way that it points, and a gap the other way."
    />
    <Legend part={:wire} name="A wire" text="has no resistance at all, and nor has a spare lead."/>
    <h3>"Reading the meter"</h3>
    <p>
      "Current goes in by the red clip and out by the black one. The 12 V battery has 1 kΩ of its own, so even a dead short passes only 12 mA. If the tin acts like R kΩ, the meter shows exactly"
    </p>
    <p class="formula">"12 ÷ (1 + R) mA"</p>
    <p>
      "Drag a clip to move it, or drag between two terminals to put a spare lead on or take it off. Tapping one and then the other works too."
    </p>
    <h3>"The working"</h3>
    <p>
      "Turn on “Show the working”, below your drawing, to see its voltages, its currents and the sum that gets its reading. Once the lid is off, you get the tin's too. It takes no reading and costs no star. Voltages are counted from the black clip."
    </p>
    <p>
      <strong>"In series, "</strong>
      "one resistor follows another with no turning between them, so the same current goes through both. Together, a and b act like a + b."
    </p>
    <p>
      <strong>"In parallel, "</strong>
      "they join the same two points, so the same voltage is across both. Together they act like (a × b) ÷ (a + b). Resistors that such steps can't get down to one value form a bridge."
    </p>
    <p>
      <strong>"Floating "</strong>
      "means that a point could be at more than one voltage, as when nothing joins it to the rest, or only a diode that's off."
    </p>
    <p>
      <strong>"Shared "</strong>
      "means that a wire, lead or diode could carry more than one current, because there's another way with no resistance. Nothing says how they split it, and the moving dots show just one way."
    </p>
    <h3>"Getting it right"</h3>
    <p>
      "Your drawing is right if it reads the same as the tin for every hookup, even if its parts differ. That earns a star. There's another for taking no more readings than par, and a third for taking no hints. Repeating a hookup is free. Shorts are free too: that's when the spare leads join the two clips."
    </p>
    <h3>"Hints"</h3>
    <p>
      "Until you have enough readings, Hint sets up a telling hookup for you to read. After that, each press puts one place in your drawing right, and marks it: it draws a missing part, rubs out one that doesn't belong, or swaps a wrong one. It goes grey once your drawing is right."
    </p>
    <p>
      "The first hint on a batch costs a star, whichever kind it is, and the rest are free. Undo takes back a hint's change, but not its price."
    </p>
    <h3>"Keys"</h3>
    <shortcuts.Sheet commands={keys.commands}/>
  </dialog.Dialog>
}

view Legend(part: Part, name: Str, text: Str) {
  <p class="legend">
    <svg viewBox="-32 -15 64 30" aria-hidden="true"><Symbol part={part}/></svg>
    <span><strong>{name}</strong>" {text}"</span>
  </p>
}
