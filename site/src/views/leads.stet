// The crocodile clips and the spare leads.
import ../rules/circuit { Node }
import ../rules/hookup { Clip, Span, Terminal }
import ./layout { Point, lead_path, on_bench, plan_top, point }

const clip_length = 76.0

// A clip points away from the middle of the tin, so that it hides nothing.
table clip_degrees(terminal: Node) -> F64 {
  :a   => -130.0
  :b   => -50.0
  :c   => -28.0
  else => -152.0
}

// The middle of a clip's handle.
pub fn clip_grip(terminal: Terminal) -> Point {
  on_bench(terminal).moved(clip_degrees(terminal), 56.0)
}

table socket(clip: Clip) -> Point {
  :red   => point(38.0, 92.0)
  :black => point(524.0, 144.0)
}

// `held_at` is where the pointer is, while the clip is being dragged.
pub view ClipLead(clip: Clip, terminal: Terminal, held_at: Point?) {
  degrees = clip_degrees(terminal)
  jaws = held_at?.moved(degrees, -30.0) else on_bench(terminal)
  tail = jaws.moved(degrees, clip_length)
  slack = socket(clip).moved(if clip == :red { 115.0 } else { 50.0 }, 110.0)

  <g class="lead {clip.name}">
    <Cable path="M{socket(clip).text()}C{slack.text()} {tail.moved(degrees, 90.0).text()} {tail.text()}"/>
    <g class="clip" transform="translate({jaws.text()}) rotate({degrees})">
      <path class="jaws" d="M12-4 40-9V9L12 4Z"/>
      <path class="teeth" d="M13 0l3-2 4 4 4-4 4 4 4-4 4 2"/>
      <path class="boot" d="M35-10Q54-16 78-5V5Q54 16 35 10Z"/>
      <text transform="translate(52 0) rotate({-degrees})">
        if clip == :red { "+" } else { "−" }
      </text>
    </g>
  </g>
}

pub view SpareLead(color: Literal, span: Span) {
  <g class="lead {color}" transform="translate(0 {plan_top})"><Cable path={lead_path(span)}/></g>
}

// A spare lead that's on one terminal, and is being pulled towards another.
pub view LooseLead(from: Terminal, to: Point) {
  <g class="lead loose"><Cable path="M{on_bench(from).text()}L{to.text()}"/></g>
}

view Cable(path: Str) {
  <g class="cable">
    <path class="shadow" d={path}/>
    <path class="sleeve" d={path}/>
    <path class="shine" d={path}/>
  </g>
}
