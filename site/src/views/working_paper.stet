// The switch that shows the working, and the working itself.
import fields
import extra/data_table { Query, column }
import ../rules/circuit { Node, Place }
import ../rules/fraction { Fraction }
import ../rules/working { Carried, Working, working_of }
import ../session
import ../session/measuring
import ../session/saving
import ./written_sum { WrittenSum }

pub view WorkingPaper() {
  <section class="paper light working" aria-label="The working">
    <header>
      <label class="switch">
        <input
          type="checkbox"
          role="switch"
          checked={saving.shows_working}
          on.change={saving.show_working(checked)}
        />
        "Show the working"
      </label>
      <span class="aside">"It's free."</span>
    </header>
    if saving.shows_working { <Pieces/> }
  </section>
}

view Pieces() {
  live drawn = working_of(session.drawing, measuring.hooked)

  // The tin's contents can only be had once the lid is off.
  live tin = session.opened.map(opened => working_of(opened.contents, measuring.hooked))

  <div class="pieces">
    <p class="hooked">
      "Hooked up " <strong>{measuring.hooked.label()}</strong> ". "
      if @tin is none {
        "The tin's working comes when the lid is off."
      } else {
        "Lines that differ are marked ≠."
      }
    </p>
    <div class="voltages">
      <Comparison title="Voltages" subject="Point" lines={voltage_lines(@drawn, @tin)}/>
    </div>
    <div class="currents">
      <Comparison title="Currents" subject="Place" lines={current_lines(@drawn, @tin)}/>
    </div>
    <div class="sums">
      if @tin is some(tin) {
        <div class="of-tin"><h3>"The tin's sum"</h3><WrittenSum working={tin}/></div>
      }
      <div class="of-drawing"><h3>"Your drawing's sum"</h3><WrittenSum working={@drawn}/></div>
    </div>
  </div>
}

// What a line says of one circuit. Only a current has a part or a direction.
data Cell { part: Text? = none, value: Text, direction: Text? = none }
pub Cell is fields.Fields

// `tin` is none while the lid is on.
data Line { name: Text, drawn: Cell, tin: Cell? }
pub Line is fields.Fields

fn Line.differs(self) -> Bool { @tin is some(tin) and tin != @drawn }

// A lead has the same name as the part that it bridges.
fn Line.id(self) -> Text { "{@name} {@drawn.part else ""}" }

view Comparison(title: Str, subject: Str, lines: List<Line>) {
  live columns = [
    column("name", subject, sortable: false),
    column("tin", "The tin", sortable: false, has_data: false),
    column("drawn", "Your drawing", sortable: false, has_data: false),
  ].filter(it => it.field != "tin" or session.attempt.is_open)

  live table = data_table.table(lines, line => line.id(), @columns, Query {})

  <h3>{title}</h3>
  <data_table.Table
    table={@table}
    label={title}
    empty="Nothing is drawn."
    cards={false}
    class="paper-table lines"
  >
    view cell(line, field) {
      match field {
        "tin" => if line.tin is some(tin) { <Value class="of-tin" shown={tin}/> }
        "drawn" => <Value class="of-drawing" shown={line.drawn}/>
        else => {
          <span class="name">{line.name}</span>
          if line.differs() {
            <span class="differs" role="img" aria-label="differs">"≠"</span>
          }
        }
      }
    }
  </data_table.Table>
}

view Value(shown: Cell, ...div) {
  <div ...>
    if shown.part is some(part) { <small>{part}</small> }
    <span class="value">
      {shown.value}
      if shown.direction is some(direction) { " " <span class="direction">{direction}</span> }
    </span>
  </div>
}

fn voltage_lines(drawn: Working, tin: Working?) -> List<Line> {
  Node.all.filter(node => node != :tag or session.stock.has_tag).map(node => Line {
    name: if node == :tag { "Tag" } else { node.label },
    drawn: voltage_cell(drawn, node),
    tin: tin.map(it => voltage_cell(it, node)),
  })
}

fn voltage_cell(working: Working, node: Node) -> Cell {
  Cell { value: working.volts[Int(node)].map(volts => "{volts.text()} V") else "floating" }
}

// There's a line for each place that has a part in either circuit, and then one for each lead.
fn current_lines(drawn: Working, tin: Working?) -> List<Line> {
  var lines = List<Line>()
  for is_lead in [false, true] {
    for place in Place.all {
      in_drawing = carried_at(drawn, place, is_lead)
      in_tin = if tin is some(working) { carried_at(working, place, is_lead) } else { none }
      if in_drawing is none and in_tin is none { continue }
      lines.push(Line {
        name: place.label(),
        drawn: current_cell(in_drawing),
        tin: if tin is none { none } else { current_cell(in_tin) },
      })
    }
  }

  lines
}

fn carried_at(working: Working, place: Place, is_lead: Bool) -> Carried? {
  working.currents.first_where(it => it.branch.place == place and it.is_lead == is_lead)
}

fn current_cell(found: Carried?) -> Cell {
  carried = found else return Cell { value: "no part" }
  part = part_text(carried)
  if carried.is_off() { return Cell { part, value: "off" } }
  milliamps = carried.milliamps else return Cell { part, value: "shared" }
  if milliamps.top == 0 { return Cell { part, value: "0 mA" } }
  (start, end) = (carried.branch.from().label, carried.branch.to().label)
  Cell {
    part,
    value: "{Fraction(milliamps.top.abs(), milliamps.bottom).text()} mA",
    direction: if milliamps.top > 0 { "from {start} to {end}" } else { "from {end} to {start}" },
  }
}

fn part_text(carried: Carried) -> Text {
  Carried { branch, is_lead, .. } = carried
  if is_lead { return "spare lead" }
  if branch.part == :diode { branch.label() } else { branch.part.label() }
}
