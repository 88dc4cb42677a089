// What's clipped to the outside of a tin.
import json { Json }
import ./circuit { Branch, Node, Place }

pub type Terminal = Node where it != :tag

// Two terminals that a spare lead can bridge.
pub type Span = Place where it.end != :tag

pub const terminals: List<Terminal> = [:a, :b, :c, :d]
pub const spans: List<Span> = [:ab, :ac, :ad, :bc, :bd, :cd]

// The battery and the meter are in series between the red clip, which is positive, and the black
// one. Yellow and green are the spare leads.
pub data Hookup { red: Terminal, black: Terminal, yellow: Span? = none, green: Span? = none }
  where red != black

pub Hookup is Json

pub type Clip = red | black

pub fn Hookup.terminal_of(self, clip: Clip) -> Terminal {
  if clip == :red { @red } else { @black }
}

pub fn Hookup.reversed(self) -> Hookup { Hookup { ..self, red: @black, black: @red } }

// If the other clip is on that terminal, the two change places.
pub fn Hookup.moving(self, clip: Clip, terminal: Terminal) -> Hookup {
  claim result.terminal_of(clip) == terminal

  match clip {
    :red => if terminal == @black { @reversed() } else { Hookup { ..self, red: terminal } }
    :black => if terminal == @red { @reversed() } else { Hookup { ..self, black: terminal } }
  }
}

pub fn Hookup.bridges(self, span: Span) -> Bool { @yellow == span or @green == span }

// Puts a spare lead on or takes it off. Returns none if there's no lead left to put on.
pub fn Hookup.toggling(self, span: Span) -> Hookup? {
  if @yellow == span { return Hookup { ..self, yellow: none } }
  if @green == span { return Hookup { ..self, green: none } }
  if @yellow is none { return Hookup { ..self, yellow: span } }
  if @green is none { return Hookup { ..self, green: span } }
  none
}

// The spare leads that are in use, as the wires that they are.
pub fn Hookup.leads(self) -> List<Branch> {
  claim every span: Span {
    result.has(Branch { place: span, part: :wire }) == (@yellow == span or @green == span)
  }

  claim every lead in result {
    lead.part == :wire and not lead.is_reversed and lead.place.end != :tag
  }

  spans.filter(span => @bridges(span)).map(span => Branch { place: span, part: :wire })
}

pub fn span_label(place: Place) -> Text { "{place.start.label}–{place.end.label}" }

pub fn Hookup.label(self) -> Text {
  clips = "+{@red.label} −{@black.label}"
  bridged = @leads().map(lead => span_label(lead.place))
  if bridged.is_empty() { clips } else { "{clips}, bridging {bridged.join(" and ")}" }
}

// For each terminal, the first of those that the spare leads join it to.
fn Hookup.groups(self) -> List<Int> {
  var groups: List<Int> = [0, 1, 2, 3]
  for lead in @leads() {
    (a, b) = (groups[Int(lead.from())], groups[Int(lead.to())])
    groups = groups.map(group => if group == max(a, b) { min(a, b) } else { group })
  }

  groups
}

// Whether the spare leads join the clips, so that the current has no need of the tin.
pub fn Hookup.is_short(self) -> Bool {
  groups = @groups()
  groups[Int(@red)] == groups[Int(@black)]
}

// Whether both make the same connections, as when a clip moves to the other end of a spare lead.
pub fn Hookup.is_like(self, other: Hookup) -> Bool {
  groups = @groups()
  groups == other.groups()
    and groups[Int(@red)] == groups[Int(other.red)]
    and groups[Int(@black)] == groups[Int(other.black)]
}

const lead_positions: List<Span?> = [none, :ab, :ac, :ad, :bc, :bd, :cd]

// Those without spare leads come first, and then those with one.
pub fn every_hookup() -> List<Hookup> {
  claim every hookup: Hookup { result.has(hookup) }

  lead_positions.flat_map(green => lead_positions.flat_map(yellow => clippings(yellow, green)))
}

fn clippings(yellow: Span?, green: Span?) -> List<Hookup> {
  claim every hookup: Hookup {
    if hookup.yellow == yellow and hookup.green == green { result.has(hookup) }
  }

  terminals.flat_map(red => terminals.filter_map(black => {
    if red == black { none } else { Hookup { red, black, yellow, green } }
  }))
}

// One of each set of hookups that are alike, leaving out the shorts, which say nothing of a tin.
pub const useful_hookups: List<Hookup> = find_useful_hookups()

fn find_useful_hookups() -> List<Hookup> {
  var useful = List<Hookup>()
  for hookup in every_hookup() {
    if not hookup.is_short() and not useful.any(it => it.is_like(hookup)) { useful.push(hookup) }
  }

  useful
}
