// The sheet on which the student draws a circuit.
import icons { Icon }
import ../rules/circuit { Branch, Place, places }
import ../rules/hookup { Terminal, terminals }
import ../rules/pencil { tools }
import ../rules/solver { reading }
import ../session
import ../session/hints
import ../session/measuring
import ../session/sketching
import ./current { Current }
import ./layout { Route, lead_path, plan_height, plan_width, position, route }
import ./parts { Symbol, part_length }
import ./pry_bar { PryBar }

pub view Sketch() {
  is_sealed = not session.attempt.is_open

  <section class="paper light" aria-label="Your drawing">
    <header>
      <h2>"Your drawing"</h2> if is_sealed { <HistoryButtons/> }
    </header>
    if is_sealed {
      <Tools/>
      <p class="instruction">{instruction()}</p>
    }
    <Sheet/>
    <p class="prediction">
      "Hooked up like the tin, this would read "
      <strong>"{reading(session.drawing, measuring.hooked).text()} mA"</strong>"."
    </p>
    if is_sealed { <PryBar/> }
  </section>
}

view HistoryButtons() {
  <button
    class="icon ghost small"
    aria-label="Undo"
    disabled={not sketching.history.can_undo()}
    on.click={sketching.undo_drawing()}
  >
    <Icon name={icons.undo_2}/>
  </button>
  <button
    class="icon ghost small"
    aria-label="Redo"
    disabled={not sketching.history.can_redo()}
    on.click={sketching.redo_drawing()}
  >
    <Icon name={icons.redo_2}/>
  </button>
  <button
    class="ghost small"
    disabled={session.drawing.branches.is_empty()}
    on.click={sketching.clear_drawing()}
  >
    "Clear"
  </button>
}

view Tools() {
  <div class="tools" role="group" aria-label="Part to draw">
    for index, tool in tools key index {
      <button aria-pressed={sketching.tool == tool} on.click={sketching.choose_tool(tool)}>
        match tool {
          :pencil(part) => {
            <svg viewBox="-32 -15 64 30" aria-hidden="true"><Symbol part={part}/></svg>
            {part.label()}
          }
          :eraser => { <Icon name={icons.eraser}/> "erase" }
        }
      </button>
    }
  </div>
}

view Sheet() {
  has_tag = session.stock.has_tag

  <div class="graph-paper" class.final={session.attempt.is_open}>
    <svg viewBox="0 0 {plan_width} {plan_height}" aria-hidden="true">
      for place in places(has_tag) {
        <path
          class="reach"
          role="presentation"
          d={route(place, has_tag).path()}
          on.click={sketching.use_tool(place)}
        />
        if session.drawing.at(place) is none { <Vacancy route={route(place, has_tag)}/> }
      }
      for branch in session.drawing.branches {
        <Inked branch={branch} route={route(branch.place, has_tag)}/>
      }
      if hints.standing is some(:correction(made, _)) {
        <Mark route={route(made.place(), has_tag)}/>
      }
      <Current circuit={session.drawing} hookup={measuring.hooked} has_tag={has_tag}/>
      if measuring.hooked.yellow is some(span) { <path class="spare yellow" d={lead_path(span)}/> }
      if measuring.hooked.green is some(span) { <path class="spare green" d={lead_path(span)}/> }
      for terminal in terminals { <Ring terminal={terminal}/> }
      if has_tag {
        <g transform="translate({position(:tag).text()})">
          <circle class="tag" r="8" fill="currentColor"/><text class="note" y="-26">"tag"</text>
        </g>
      }
    </svg>
    for place in places(has_tag) {
      seat = route(place, has_tag).seat
      <button
        class="plain seat"
        disabled={session.attempt.is_open}
        aria-label={seat_label(place)}
        style.left="{seat.x * 100.0 / plan_width}%"
        style.top="{seat.y * 100.0 / plan_height}%"
        on.click={sketching.use_tool(place)}
      ></button>
    }
  </div>
}

fn instruction() -> Text {
  match sketching.tool {
    :eraser => "Pick a part to rub it out."
    :pencil(:diode) => "Pick a place for a diode, and again to turn it round."
    :pencil(:wire) => "Pick a place for a wire."
    :pencil(part) => "Pick a place for a {part.label()} resistor."
  }
}

fn seat_label(place: Place) -> Text {
  session.drawing.at(place)?.label() else "Draw between {place.start.label} and {place.end.label}"
}

view Mark(route: Route) {
  <g class="corrected">
    <path d={route.path()}/><circle cx={route.seat.x} cy={route.seat.y} r="32"/>
  </g>
}

view Vacancy(route: Route) {
  <g class="vacancy">
    <path class="guide" d={route.path(gap: 30.0)}/>
    <g transform="translate({route.seat.text()})"><circle r="13"/><path d="M-5 0H5M0-5V5"/></g>
  </g>
}

view Inked(branch: Branch, route: Route) {
  <g class="inked">
    // The halo shows that lines which cross aren't joined.
    <path class="halo" d={route.path(gap: part_length)}/>
    <path class="line" d={route.path(gap: part_length)}/>
    <g class="part" transform={route.placing(branch)}><Symbol part={branch.part}/></g>
    if branch.part is :resistor(_) {
      <text x={route.label.x} y={route.label.y}>{branch.part.label()}</text>
    }
  </g>
}

view Ring(terminal: Terminal) {
  <g
    class="ring"
    class.red={measuring.hooked.red == terminal}
    class.black={measuring.hooked.black == terminal}
    transform="translate({position(terminal).text()})"
  >
    <circle r="19"/><text>{terminal.label}</text>
  </g>
}
