// What's clipped to the outside of a tin.
import json { Json }
import ./circuit { Branch, Node, Place }

pub type Terminal = Node where it != :tag

// Two terminals that a spare lead can bridge.
pub type Span = Place where it.end != :tag

pub const terminals: List<Terminal> = [:a, :b, :c, :d]
pub const spans: List<Span> = [:ab, :ac, :ad, :bc, :bd, :cd]

// The battery and the meter are in series between the red clip, which is positive, and the black
// one. Yellow and green are the spare leads.
pub data Hookup { red: Terminal, black: Terminal, yellow: Span? = none, green: Span? = none }
  where red != black

pub Hookup is Json

pub type Clip = red | black

pub fn Hookup.terminal_of(self, clip: Clip) -> Terminal {
  if clip == :red { @red } else { @black }
}

pub fn Hookup.reversed(self) -> Hookup { Hookup { ..self, red: @black, black: @red } }

// If the other clip is on that terminal, the two change places.
pub fn Hookup.moving(self, clip: Clip, terminal: Terminal) -> Hookup {
  claim result.terminal_of(clip) == terminal

  match clip {
    :red => if terminal == @black { @reversed() } else { Hookup { ..self, red: terminal } }
    :black => if terminal == @red { @reversed() } else { Hookup { ..self, black: terminal } }
  }
}

pub fn Hookup.bridges(self, span: Span) -> Bool { @yellow == span or @green == span }

// Puts a spare lead on or takes it off. Returns none if there's no lead left to put on.
pub fn Hookup.toggling(self, span: Span) -> Hookup? {
  if @yellow == span { return Hookup { ..self, yellow: none } }
  if @green == span { return Hookup { ..self, green: none } }
  if @yellow is none { return Hookup { ..self, yellow: span } }
  if @green is none { return Hookup { ..self, green: span } }
  none
}

// The spare leads that are in use, as the wires that they are.
pub fn Hookup.leads(self) -> List<Branch> {
  claim result.size <= 2
  claim every span: Span {
    result.has(Branch { place: span, part: :wire }) == (@yellow == span or @green == span)
  }

  claim every lead in result {
    lead.part == :wire and not lead.is_reversed and lead.place.end != :tag
  }

  spans.filter(span => @bridges(span)).map(span => Branch { place: span, part: :wire })
}

pub fn Hookup.label(self) -> Text {
  clips = "+{@red.label} −{@black.label}"
  bridged = @leads().map(lead => lead.place.label())
  if bridged.is_empty() { clips } else { "{clips}, bridging {bridged.join(" and ")}" }
}

// Whether the spare leads make a path between two terminals. It takes one lead or both.
pub spec fn Hookup.joins(self, a: Terminal, b: Terminal) -> Bool {
  a == b or runs_between(@yellow, a, b) or runs_between(@green, a, b) or terminals.any(via => {
    (runs_between(@yellow, a, via) and runs_between(@green, via, b))
      or (runs_between(@green, a, via) and runs_between(@yellow, via, b))
  })
}

spec fn runs_between(lead: Span?, a: Terminal, b: Terminal) -> Bool {
  lead is some(span)
    and ((span.start == a and span.end == b) or (span.start == b and span.end == a))
}

spec fn Hookup.group_of(self, terminal: Terminal) -> Int {
  if @joins(terminal, :a) { return 0 }
  if @joins(terminal, :b) { return 1 }
  if @joins(terminal, :c) { 2 } else { 3 }
}

spec fn Hookup.true_groups(self) -> [Int] {
  [@group_of(:a), @group_of(:b), @group_of(:c), @group_of(:d)]
}

// For each terminal, the first of those that the spare leads join it to.
fn Hookup.groups(self) -> List<Int> {
  claim result == @true_groups()

  var groups: List<Int> = [0, 1, 2, 3]
  for done, lead in @leads() {
    invariant groups == groups_after(@leads()[..done])

    (a, b) = (groups[Int(lead.from())], groups[Int(lead.to())])
    groups = groups.map(group => if group == max(a, b) { min(a, b) } else { group })
  }

  proof groups_follow_the_leads(self)
  groups
}

// This follows that loop, so that the prover can work it out for every position of the leads.
spec fn groups_after(leads: [Branch]) -> [Int] {
  require every lead in leads { lead.place.end != :tag }
  claim result.size == 4

  lead = leads.last() else return [0, 1, 2, 3]
  groups = groups_after(leads[..leads.size - 1])
  (a, b) = (groups[Int(lead.from())], groups[Int(lead.to())])
  groups.map(group => if group == max(a, b) { min(a, b) } else { group })
}

proof fn groups_follow_the_leads(hookup: Hookup) {
  claim groups_after(hookup.leads()) == hookup.true_groups()

  cases hookup.yellow, hookup.green, hookup.yellow else :ab, hookup.green else :ab
}

// Whether the spare leads join the clips, so that the current has no need of the tin.
pub fn Hookup.is_short(self) -> Bool {
  claim result == @joins(@red, @black)

  groups = @groups()
  groups[Int(@red)] == groups[Int(@black)]
}

// Whether both make the same connections, as when a clip moves to the other end of a spare lead.
pub spec fn are_alike(one: Hookup, other: Hookup) -> Bool {
  one.joins(one.red, other.red)
    and one.joins(one.black, other.black)
    and (every a: Terminal {
      every b: Terminal { one.joins(a, b) == other.joins(a, b) }
    })
}

pub fn Hookup.is_like(self, other: Hookup) -> Bool {
  claim result == are_alike(self, other)

  groups = @groups()
  groups == other.groups()
    and groups[Int(@red)] == groups[Int(other.red)]
    and groups[Int(@black)] == groups[Int(other.black)]
}

const lead_positions: List<Span?> = [none, :ab, :ac, :ad, :bc, :bd, :cd]

// Those without spare leads come first, and then those with one.
pub fn every_hookup() -> List<Hookup> {
  claim every hookup: Hookup { result.has(hookup) }

  lead_positions.flat_map(green => lead_positions.flat_map(yellow => clippings(yellow, green)))
}

fn clippings(yellow: Span?, green: Span?) -> List<Hookup> {
  claim every hookup: Hookup {
    if hookup.yellow == yellow and hookup.green == green { result.has(hookup) }
  }

  terminals.flat_map(red => terminals.filter_map(black => {
    if red == black { none } else { Hookup { red, black, yellow, green } }
  }))
}

// One of each set of hookups that are alike, leaving out the shorts, which say nothing of a tin.
pub const useful_hookups: List<Hookup> = find_useful_hookups()

// Every hookup is a short, or is like a useful one.
pub proof fn useful_hookups_cover(hookup: Hookup) {
  claim hookup.joins(hookup.red, hookup.black)
    or useful_hookups.any(useful => are_alike(useful, hookup))

  cases hookup.yellow,
    hookup.green,
    hookup.yellow else :ab,
    hookup.green else :ab,
    hookup.red,
    hookup.black
}

fn find_useful_hookups() -> List<Hookup> {
  var useful = List<Hookup>()
  for hookup in every_hookup() {
    if not hookup.is_short() and not useful.any(it => it.is_like(hookup)) { useful.push(hookup) }
  }

  useful
}
