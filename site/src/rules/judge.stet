// Decides whether a drawing is right, by how it behaves and never by how it looks.
import ./circuit { Circuit }
import ./fraction { have_same_value }
import ./hookup { Hookup, every_hookup }
import ./solver { reading }

pub type Verdict = accepted | exposed(Hookup)

// No hookup can tell them apart.
pub spec fn behave_alike(a: Circuit, b: Circuit) -> Bool {
  every hookup: Hookup { reading(a, hookup) == reading(b, hookup) }
}

pub fn judge(contents: Circuit, drawing: Circuit) -> Verdict {
  // This accepts the tin's own parts, which proofs/order shows may come in any order.
  claim (result == :accepted)
    == (every hookup: Hookup { reading(drawing, hookup) == reading(contents, hookup) })
  claim if result is :exposed(hookup) { reading(drawing, hookup) != reading(contents, hookup) }

  // It's the readings' values that count, and not how their fractions are written.
  claim (result == :accepted) == (every hookup: Hookup {
    have_same_value(reading(drawing, hookup), reading(contents, hookup))
  })

  claim if result is :exposed(hookup) {
    not have_same_value(reading(drawing, hookup), reading(contents, hookup))
  }

  claim never panics

  match first_difference(contents, drawing, every_hookup()) {
    some(hookup) => :exposed(hookup)
    none => :accepted
  }
}

pub fn first_difference(a: Circuit, b: Circuit, hookups: [Hookup]) -> Hookup? {
  claim (result is none) == (every hookup in hookups { reading(a, hookup) == reading(b, hookup) })
  claim if result is some(hookup) { reading(a, hookup) != reading(b, hookup) }
  claim never panics

  for hookup in hookups {
    if reading(a, hookup) != reading(b, hookup) { return hookup }
  }

  none
}
