// One student's work on one tin, from the first reading until the lid comes off.
import json { Json }
import ./circuit { Circuit }
import ./deduction { Measurement, explains }
import ./fraction { Fraction }
import ./hookup { Hookup, are_alike }
import ./judge { Verdict, judge }
import ./proofs/alike { a_short_says_nothing, alike_hookups_read_alike }
import ./solver { reading }

pub type Attempt {
  // This is private, so that the page doesn't show it by mistake before the lid is off.
  contents: Circuit,
  pub readonly tried: List<Hookup> = [],
  pub readonly drawing: Circuit = Circuit(),
  pub readonly took_hint: Bool = false,
  pub readonly is_open: Bool = false,
}
  // No work on a tin changes what's in it, and once the lid is off nothing changes at all.
  claim every method {
    identical(@contents, old @contents) and (if old @is_open { identical(self, old self) })
  }

  // Nor can any work win back a star that has been spent.
  claim every method { keeps_the_count(old self, self) }

  // No work spends a reading on a short. A save may still hold one that an older page counted.
  claim every method { counts_no_new_short(old self, self) }

pub Attempt is Json

// Every reading that was counted still is, and so is a hint.
pub spec fn keeps_the_count(earlier: Attempt, later: Attempt) -> Bool {
  earlier.tried.size <= later.tried.size
    and (every index, hookup in earlier.tried { later.tried[index] == hookup })
    and (later.took_hint or not earlier.took_hint)
}

pub spec fn counts_no_new_short(earlier: Attempt, later: Attempt) -> Bool {
  every index, hookup in later.tried {
    index < earlier.tried.size or not hookup.joins(hookup.red, hookup.black)
  }
}

// What's really in the tin, for other modules' claims. No code can call this.
pub spec fn Attempt.inside(self) -> Circuit { @contents }

pub fn Attempt.new(take contents: Circuit) -> Attempt {
  claim identical(result.inside(), contents), not result.is_open, not result.took_hint
  claim result.tried.is_empty(), result.drawing.branches.is_empty()

  Attempt { contents }
}

pub fn Attempt.has_tried(self, hookup: Hookup) -> Bool {
  claim result == (any counted in @tried { are_alike(counted, hookup) })

  @tried.any(tried => tried.is_like(hookup))
}

// It costs nothing to measure an open tin, to repeat a hookup, or to make a short.
fn Attempt.is_free(self, hookup: Hookup) -> Bool {
  claim result == (@is_open or @has_tried(hookup) or hookup.joins(hookup.red, hookup.black))

  @is_open or @has_tried(hookup) or hookup.is_short()
}

pub fn Attempt.measure(edit self, hookup: Hookup) {
  claim @tried == (if old @is_free(hookup) { old @tried } else { old @tried + [hookup] })
  claim identical(self, Attempt { ..old self, tried: @tried })

  if not @is_free(hookup) { @tried.push(hookup) }
}

// What the meter shows for a hookup. It gives nothing away that hasn't been counted.
pub fn Attempt.meter(self, hookup: Hookup) -> Fraction? {
  claim (result is not none) == @is_free(hookup)
  claim if result is some(shown) { shown == reading(@contents, hookup) }

  // A short shows the same for every tin, and a repeat only what a counted reading has shown.
  claim if hookup.is_short() { result == Fraction(12, 1) }
  claim if not @is_open and not hookup.is_short() and result is some(shown) {
    any counted in @tried {
      are_alike(counted, hookup) and shown == reading(@contents, counted)
    }
  }

  proof if hookup.is_short() { a_short_says_nothing(@contents, hookup) }
  proof if @tried.first_where(it => are_alike(it, hookup)) is some(counted) {
    alike_hookups_read_alike(@contents, counted, hookup)
  }

  if @is_free(hookup) { reading(@contents, hookup) } else { none }
}

// If two sealed tins have the same notebook, the meter can't tell them apart, even by its silence.
pub proof fn the_meter_keeps_the_secret(one: Attempt, other: Attempt, hookup: Hookup) {
  require not one.is_open, not other.is_open, one.tried == other.tried
  require every counted in one.tried {
    reading(one.contents, counted) == reading(other.contents, counted)
  }

  claim one.meter(hookup) == other.meter(hookup)

  if one.tried.first_where(it => are_alike(it, hookup)) is some(counted) {
    alike_hookups_read_alike(one.contents, counted, hookup)
    alike_hookups_read_alike(other.contents, counted, hookup)
  }
}

// The notebook has a line for each hookup that was counted, with what the tin reads for it.
pub fn Attempt.measurements(self) -> List<Measurement> {
  claim result.map(taken => taken.hookup) == @tried
  claim every taken in result { taken.milliamps == reading(@contents, taken.hookup) }

  // So it never rules out what's really inside.
  claim every taken in result { explains(@contents, taken) }

  @tried.map(hookup => Measurement { hookup, milliamps: reading(@contents, hookup) })
}

pub fn Attempt.draw(edit self, take drawing: Circuit) {
  // Nobody can look inside and then mend their drawing.
  claim identical(self, if old @is_open { old self } else { Attempt { ..old self, drawing } })

  if not @is_open { @drawing = drawing }
}

pub fn Attempt.take_hint(edit self) {
  claim identical(self, Attempt { ..old self, took_hint: old @took_hint or not @is_open })

  if not @is_open { @took_hint = true }
}

pub fn Attempt.pry(edit self) {
  claim identical(self, Attempt { ..old self, is_open: true })

  @is_open = true
}

pub data Opened { contents: Circuit, verdict: Verdict }

pub fn Attempt.opened(self) -> Opened? {
  claim (result is not none) == @is_open
  claim if result is some(opened) { identical(opened.contents, @contents) }
  claim if result is some(opened) { opened.verdict == judge(@contents, @drawing) }

  if not @is_open { return none }
  Opened { contents: @contents, verdict: judge(@contents, @drawing) }
}
