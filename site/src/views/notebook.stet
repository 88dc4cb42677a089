// The readings so far, how the drawing measures up to them, and how much they leave open.
import fields
import extra/data_table { Query, column }
import ../rules/deduction { Measurement, explains }
import ../rules/hookup { Hookup }
import ../rules/likeness { likeness_of }
import ../rules/solver { reading }
import ../session
import ../session/measuring

data Line { number: Int, meter: Text, likeness: Text, drawn: Text, agrees: Bool, left: Int }
pub Line is fields.Fields

fn line_for(index: Int, measurement: Measurement) -> Line {
  Line {
    number: index + 1,
    meter: "{measurement.milliamps.text()} mA",
    likeness: match likeness_of(measurement.milliamps) {
      :no_path => "no path"
      :wire => "like a wire"
      :resistor(kilohms) => "like {kilohms.text()} kΩ"
    },
    drawn: "{reading(session.drawing, measurement.hookup).text()} mA",
    agrees: explains(session.drawing, measurement),
    left: session.deduced.counts[index],
  }
}

pub view Notebook() {
  (count, par) = (session.measurements.size, session.tin.par())

  <section class="paper light" aria-label="Notebook">
    <header>
      <h2>"Notebook"</h2>
      <strong class="tally" class.over={count > par}>
        "{count.with_noun("reading", "readings")} · par {par}"
      </strong>
    </header>
    <Suspects/>
    if count == 0 {
      <Method/>
    } else {
      <Readings/>
    }
  </section>
}

view Method() {
  <ol class="method">
    <li>
      <strong>"Measure. "</strong>
      "Put the clips on two terminals, and take a reading. It's noted here. Try to need only a few."
    </li>
    <li><strong>"Draw "</strong>"a circuit that explains every reading."</li>
    <li><strong>"Pry "</strong>"off the lid, and see whether you were right."</li>
  </ol>
}

view Suspects() {
  (left, total) = (session.deduced.suspects.size, session.circuits.size)

  // The bar is logarithmic, so that each halving takes the same bite out of it.
  doubt = if session.knows_enough { 0.0 } else { F64(left).ln() / F64(total).ln() }

  <div class="suspects" class.settled={session.knows_enough}>
    <p>
      <strong>{left.with_commas()}</strong>
      " of {total.with_commas()} ways to wire the list still {if left == 1 { "fits" } else { "fit" }}."
    </p>
    <div class="bar"><div style.width="{(doubt * 100.0).round()}%"></div></div>
    if session.knows_enough {
      <p class="enough" role="status">
        if left > 1 { "They all behave alike. " }
        "You have all the readings that you need."
      </p>
    }
  </div>
}

view Readings() {
  live lines = List.filled_by(session.measurements.size, i => line_for(i, session.measurements[i]))
  live columns = [
    column("hookup", "Hookup", sortable: false, has_data: false),
    column("meter", "Meter", sortable: false),
    column("drawn", "Drawing", sortable: false),
    column("left", "Still fit", sortable: false, numeric: true),
  ]

  // One page holds every line. A table that's not paged would draw only the lines in view.
  live query = Query { page_size: @lines.size }
  live table = data_table.table(@lines, line => "{line.number}", @columns, @query)

  <data_table.Table table={@table} label="Readings" cards={false} class="paper-table readings">
    view cell(line, field) {
      match field {
        "hookup" => if session.measurements.get(line.number - 1) is some(taken) {
          <Recall hookup={taken.hookup}/>
        }
        "meter" => {
          <strong class="meter">{line.meter}</strong><small class="likeness">{line.likeness}</small>
        }
        "drawn" => <span class="drawn" class.agrees={line.agrees}>
          "{if line.agrees { "✓" } else { "✗" }} {line.drawn}"
        </span>
        else => <span class="left">{line.left.with_commas()}</span>
      }
    }
  </data_table.Table>
}

view Recall(hookup: Hookup) {
  <button
    class="plain recall"
    aria-label="Hook up {hookup.label()} again"
    aria-current={hookup.is_like(measuring.hooked)}
    on.click={measuring.hook_up(hookup)}
  >
    <span class="red">"+{hookup.red.label}"</span>
    <span class="black">"−{hookup.black.label}"</span>
    if hookup.yellow is some(span) { <span class="yellow">{span.label()}</span> }
    if hookup.green is some(span) { <span class="green">{span.label()}</span> }
  </button>
}
