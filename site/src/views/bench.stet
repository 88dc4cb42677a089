// The picture of the workbench, on which clips and spare leads can be dragged or tapped into place.
import ../rules/hookup { Clip, Terminal, spans, terminals }
import ../session
import ../session/measuring
import ./current { Current }
import ./instruments { Battery, Meter }
import ./layout { Point, bench_height, on_bench, plan_top, plan_width, point }
import ./leads { ClipLead, LooseLead, SpareLead, clip_grip }
import ./tin { Insides, Lid, Posts, Tray }

// What a hand can hold: a clip, or the free end of a spare lead that's on a terminal.
type Grip = clip(Clip) | lead(Terminal)

// A press has no position until it has gone far enough to be a drag.
data Press { grip: Grip, pointer: Int, start: Point, position: Point? = none }

const least_drag_pixels = 6.0
const snap_distance = 75.0

pub view Bench() {
  var press: Press? = none
  var picked: Grip? = none
  var was_dragged = false

  fn begin(grip: Grip, event: PointerEvent) {
    if event.button != 0 { return }
    @press = Press { grip, pointer: event.id, start: point(event.client_x, event.client_y) }
    @was_dragged = false
  }

  fn follow(event: PointerEvent) {
    held = @press else return
    traveled = held.start.distance_to(point(event.client_x, event.client_y))
    if held.pointer != event.id or (traveled < least_drag_pixels and not @was_dragged) { return }
    scale = plan_width / event.width
    @press = Press { ..held, position: point(event.x * scale, event.y * scale) }
    @picked = none
    @was_dragged = true
  }

  fn let_go(event: PointerEvent) {
    held = @press else return
    if held.pointer != event.id { return }
    @press = none
    if target_of(held) is some(terminal) { attach(held.grip, terminal) }
  }

  fn tap(grip: Grip, event: PointerEvent) {
    // A mouse also sends a click at the end of a drag. A key's click has a count of 0.
    if @was_dragged and event.click_count > 0 { return }
    match @picked.take() {
      some(earlier) => attach(earlier, terminal_of(grip))
      none => @picked = grip
    }
  }

  <div
    class="bench"
    class.open={session.attempt.is_open}
    on.pointermove={follow(event)}
    on.pointerup={let_go(event)}
    on.pointercancel={@press = none}
    on.keydown.escape={(@press, @picked) = (none, none)}
  >
    <Scene press={@press}/>
    for index, grip in grips() key index {
      <button
        class="plain handle"
        class.target={@press is some(press) and grip is :lead(post) and target_of(press) == post}
        aria-label={label(grip)}
        aria-pressed={@picked == grip}
        style.left="{handle_position(grip).x * 100.0 / plan_width}%"
        style.top="{handle_position(grip).y * 100.0 / bench_height}%"
        on.pointerdown={begin(grip, event)}
        on.pointermove={}
        on.click={tap(grip, event)}
      ></button>
    }
  </div>
}

view Scene(press: Press?) {
  hooked = measuring.hooked

  <svg
    viewBox="0 0 {plan_width} {bench_height}"
    role="img"
    aria-label="The tin, hooked up {hooked.label()}"
  >
    <Battery/>
    <Meter shown={measuring.meter}/>
    <g transform="translate(0 {plan_top})">
      <Tray/>
      if session.opened is some(opened) {
        <Insides contents={opened.contents} has_tag={session.stock.has_tag}/>
        <Current circuit={opened.contents} hookup={hooked} has_tag={session.stock.has_tag}/>
      }
      <Lid
        key={session.tin}
        tin={session.tin}
        batch={session.batch}
        is_off={session.attempt.is_open}
      />
    </g>
    if hooked.yellow is some(span) { <SpareLead color="yellow" span={span}/> }
    if hooked.green is some(span) { <SpareLead color="green" span={span}/> }
    if press is some(Press { grip: :lead(from), position: some(to), .. }) {
      <LooseLead from={from} to={to}/>
    }
    <g transform="translate(0 {plan_top})"><Posts/></g>
    for clip in Clip.all {
      held_at = if press?.grip == Grip.clip(clip) { press?.position } else { none }
      <ClipLead clip={clip} terminal={hooked.terminal_of(clip)} held_at={held_at}/>
    }
  </svg>
}

fn grips() -> List<Grip> {
  Clip.all.map(clip => Grip.clip(clip)) + terminals.map(terminal => Grip.lead(terminal))
}

fn label(grip: Grip) -> Text {
  match grip {
    :clip(clip) => "The {clip.name} clip"
    :lead(terminal) => "Terminal {terminal.label}"
  }
}

fn terminal_of(grip: Grip) -> Terminal {
  match grip {
    :clip(clip) => measuring.hooked.terminal_of(clip)
    :lead(terminal) => terminal
  }
}

fn handle_position(grip: Grip) -> Point {
  if grip is :lead(terminal) { on_bench(terminal) } else { clip_grip(terminal_of(grip)) }
}

fn target_of(press: Press) -> Terminal? {
  position = try press.position
  terminals.first_where(terminal => on_bench(terminal).distance_to(position) < snap_distance)
}

fn attach(grip: Grip, terminal: Terminal) {
  match grip {
    :clip(clip) => measuring.move_clip(clip, terminal)
    :lead(from) => {
      ends = [from, terminal]
      span = spans.first_where(it => ends.has(it.start) and ends.has(it.end)) else return
      measuring.toggle_lead(span)
    }
  }
}
