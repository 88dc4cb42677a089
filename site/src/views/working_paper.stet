// The switch that shows the working, and the working itself.
import fields
import extra/data_table { Query, column }
import ../rules/circuit { Node, Place }
import ../rules/fraction { Fraction }
import ../rules/working { Carried, Working, working_of }
import ../session
import ../session/measuring
import ../session/saving
import ./written_sum { WrittenSum }

pub view WorkingPaper() {
  <section class="paper light working" aria-label="The working">
    <header>
      <label class="switch">
        <input
          type="checkbox"
          role="switch"
          checked={saving.shows_working}
          on.change={saving.show_working(checked)}
        />
        "Show the working"
      </label>
      <span class="aside">"It's free."</span>
    </header>
    if saving.shows_working { <Pieces/> }
  </section>
}

view Pieces() {
  live drawn = working_of(session.drawing, measuring.hooked)

  // The tin's contents can only be had once the lid is off.
  live tin = session.opened.map(opened => working_of(opened.contents, measuring.hooked))

  <div class="pieces">
    <p class="hooked">
      "Hooked up " <strong>{measuring.hooked.label()}</strong> ". "
      if @tin is none {
        "The tin's working comes when the lid is off."
      } else {
        "Lines that differ are marked ≠."
      }
    </p>
    <div class="voltages">
      <Comparison title="Voltages" subject="Point" lines={voltage_lines(@drawn, @tin)}/>
    </div>
    <div class="currents">
      <Comparison title="Currents" subject="Place" lines={current_lines(@drawn, @tin)}/>
    </div>
    <div class="sums">
      if @tin is some(tin) {
        <div class="of-tin"><h3>"The tin's sum"</h3><WrittenSum working={tin}/></div>
      }
      <div class="of-drawing"><h3>"Your drawing's sum"</h3><WrittenSum working={@drawn}/></div>
    </div>
  </div>
}

// `tin` and `tin_part` are empty while the lid is on.
data Line { name: Text, drawn: Text, tin: Text, drawn_part: Text = "", tin_part: Text = "" }
pub Line is fields.Fields

fn Line.differs(self) -> Bool { @tin != "" and (@tin != @drawn or @tin_part != @drawn_part) }

view Comparison(title: Str, subject: Str, lines: List<Line>) {
  live columns = [
    column("name", subject, sortable: false),
    column("tin", "The tin", sortable: false),
    column("drawn", "Your drawing", sortable: false),
  ].filter(it => it.field != "tin" or session.attempt.is_open)

  // A lead has the same name as the part that it bridges.
  live table = data_table.table(lines, line => "{line.name} {line.drawn_part}", @columns, Query {})

  <h3>{title}</h3>
  <data_table.Table
    table={@table}
    label={title}
    empty="Nothing is drawn."
    cards={false}
    class="lines"
  >
    view cell(line, field) {
      match field {
        "tin" => <Value class="of-tin" part={line.tin_part} text={line.tin}/>
        "drawn" => <Value class="of-drawing" part={line.drawn_part} text={line.drawn}/>
        else => {
          <span class="name">{line.name}</span>
          if line.differs() {
            <span class="differs" role="img" aria-label="differs">"≠"</span>
          }
        }
      }
    }
  </data_table.Table>
}

view Value(part: Str, text: Str, ...div) {
  (amount, direction) = text.cut_text(" from ")

  <div ...>
    if part != "" { <small>{part}</small> }
    <span class="value">
      {amount}
      if direction is some(ends) { " " <span class="direction">"from {ends}"</span> }
    </span>
  </div>
}

fn voltage_lines(drawn: Working, tin: Working?) -> List<Line> {
  Node.all.filter(node => node != :tag or session.stock.has_tag).map(node => Line {
    name: if node == :tag { "Tag" } else { node.label },
    drawn: voltage_text(drawn, node),
    tin: tin.map(it => voltage_text(it, node)) else "",
  })
}

fn voltage_text(working: Working, node: Node) -> Text {
  working.volts[Int(node)].map(volts => "{volts.text()} V") else "floating"
}

// There's a line for each place that has a part in either circuit, and then one for each lead.
fn current_lines(drawn: Working, tin: Working?) -> List<Line> {
  var lines = List<Line>()
  for is_lead in [false, true] {
    for place in Place.all {
      in_drawing = carried_at(drawn, place, is_lead)
      in_tin = if tin is some(working) { carried_at(working, place, is_lead) } else { none }
      if in_drawing is none and in_tin is none { continue }
      lines.push(Line {
        name: place.label(),
        drawn: current_text(in_drawing),
        drawn_part: part_text(in_drawing),
        tin: if tin is none { "" } else { current_text(in_tin) },
        tin_part: part_text(in_tin),
      })
    }
  }

  lines
}

fn carried_at(working: Working, place: Place, is_lead: Bool) -> Carried? {
  working.currents.first_where(it => it.branch.place == place and it.is_lead == is_lead)
}

fn part_text(found: Carried?) -> Text {
  Carried { branch, is_lead, .. } = found else return ""
  if is_lead { return "spare lead" }
  if branch.part == :diode { branch.label() } else { branch.part.label() }
}

fn current_text(found: Carried?) -> Text {
  carried = found else return "no part"
  if carried.is_off() { return "off" }
  milliamps = carried.milliamps else return "shared"
  if milliamps.top == 0 { return "0 mA" }
  (from, to) = (carried.branch.from().label, carried.branch.to().label)
  if milliamps.top > 0 { return "{milliamps.text()} mA from {from} to {to}" }
  "{Fraction(-milliamps.top, milliamps.bottom).text()} mA from {to} to {from}"
}
