import ./circuit { Place }
import ./hookup { every_hookup }
import ./wiring { resistor, wire, wired }

const inside = wired([resistor(:ab, 2)])
const bridged = Hookup { red: :a, black: :b, yellow: :ac }

test "the meter is blank until a reading is taken, which is counted once" {
  var attempt = Attempt(inside)
  expect attempt.meter(bridged) is none
  attempt.measure(bridged)
  attempt.measure(bridged.moving(:red, :c))
  expect attempt.measurements() == [Measurement { hookup: bridged, milliamps: Fraction(4, 1) }]
  expect attempt.meter(bridged) == Fraction(4, 1) and attempt.meter(bridged.reversed()) is none
}

// No tin passes less current than an empty one, or more than one that's all wires.
test "a first reading is counted just when it could tell two tins apart" {
  (empty, solid) = (Circuit(), wired(Place.all.map(place => wire(place))))
  for hookup in every_hookup() {
    is_telling = reading(empty, hookup) != reading(solid, hookup)
    for contents in [empty, inside, solid] {
      var attempt = Attempt(contents)
      attempt.measure(hookup)
      expect attempt.tried.size == (if is_telling { 1 } else { 0 })
    }
  }
}

test "once the lid is off, the verdict stands and readings are free" {
  var attempt = Attempt(inside)
  expect attempt.opened() is none
  attempt.pry()
  attempt.draw(inside)
  attempt.measure(bridged)
  expect attempt.opened()?.verdict == :exposed(Hookup { red: :a, black: :b })
  expect attempt.tried.is_empty() and attempt.meter(bridged) == Fraction(4, 1)
}
