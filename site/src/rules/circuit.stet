// What can be soldered inside a tin, or drawn on paper.
import json { Json }

// The tag is a joint inside the tin, which no clip can reach.
pub table Node | label: Str {
  a            | "A"
  b            | "B"
  c            | "C"
  d            | "D"
  tag          | "the tag"
}

pub const node_count = 5

// A place for one part. There's one between every two nodes.
pub table Place | start: Node | end: Node {
  ab            | :a          | :b
  ac            | :a          | :c
  ad            | :a          | :d
  bc            | :b          | :c
  bd            | :b          | :d
  cd            | :c          | :d
  a_tag         | :a          | :tag
  b_tag         | :b          | :tag
  c_tag         | :c          | :tag
  d_tag         | :d          | :tag
}

// As in "A–B" or "A–tag".
pub fn Place.label(self) -> Text {
  "{@start.label}–{if @end == :tag { "tag" } else { @end.label }}"
}

pub fn places(has_tag: Bool) -> List<Place> {
  Place.all.filter(place => has_tag or place.end != :tag)
}

pub type Kilohms = Int where it == 1 or it == 2 or it == 3 or it == 6

pub type Part = wire | resistor(Kilohms) | diode

pub fn Part.label(self) -> Text {
  match self {
    :wire => "wire"
    :resistor(kilohms) => "{kilohms} kΩ"
    :diode => "diode"
  }
}

// A part in its place. A diode lets current pass only from `from()` to `to()`.
pub data Branch { key place: Place, part: Part, is_reversed: Bool = false }

pub fn Branch.from(self) -> Node {
  if @is_reversed { @place.end } else { @place.start }
}

pub fn Branch.to(self) -> Node {
  if @is_reversed { @place.start } else { @place.end }
}

pub fn Branch.label(self) -> Text {
  (from, to) = (@from().label, @to().label)
  if @part == :diode { return "diode from {from} to {to}" }
  "{@part.label()} between {from} and {to}"
}

pub type Circuit { pub readonly branches: List<Branch> }
  // No place holds two parts.
  // allow(slow-guard): There are only ten places, so this fails by the eleventh branch.
  claim every later in 0..@branches.size {
    every earlier in 0..later { @branches[earlier].place != @branches[later].place }
  }

pub proof fn has_at_most_ten_parts(circuit: Circuit) {
  claim circuit.branches.size <= 10

  pigeonhole_in_range(circuit.branches, branch => Int(branch.place), 0, 10)
}

pub fn Circuit.new() -> Circuit { Circuit { branches: [] } }

pub fn Circuit.at(self, place: Place) -> Branch? {
  @branches.first_where(branch => branch.place == place)
}

// The new branch replaces whatever was in its place.
pub fn Circuit.adding(take self, branch: Branch) -> Circuit {
  claim every other: Branch {
    result.branches.has(other)
      == (other == branch or (@branches.has(other) and other.place != branch.place))
  }

  var branches = @branches
  match branches.find_where(other => other.place == branch.place) {
    some(index) => branches[index] = branch
    none => branches.push(branch)
  }

  Circuit { branches }
}

pub fn Circuit.without(self, place: Place) -> Circuit {
  claim every branch: Branch {
    result.branches.has(branch) == (@branches.has(branch) and branch.place != place)
  }

  var branches = @branches
  if branches.find_where(branch => branch.place == place) is some(index) {
    _ = branches.remove(index)
  }

  Circuit { branches }
}

pub Node is Json
pub Place is Json
pub Part is Json
pub Branch is Json
pub Circuit is Json
