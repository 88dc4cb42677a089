import ./wiring { resistor, wired }

const inside = wired([resistor(:ab, 2)])
const bridged = Hookup { red: :a, black: :b, yellow: :ac }

test "the meter is blank until a reading is taken, which is counted once" {
  var attempt = Attempt(inside)
  expect attempt.meter(bridged) is none
  attempt.measure(bridged)
  attempt.measure(bridged.moving(:red, :c))
  expect attempt.measurements() == [Measurement { hookup: bridged, milliamps: Fraction(4, 1) }]
  expect attempt.meter(bridged) == Fraction(4, 1) and attempt.meter(bridged.reversed()) is none
}

test "once the lid is off, the verdict stands and readings are free" {
  var attempt = Attempt(inside)
  expect attempt.opened() is none
  attempt.pry()
  attempt.draw(inside)
  attempt.measure(bridged)
  expect attempt.opened()?.verdict == :exposed(Hookup { red: :a, black: :b })
  expect attempt.tried.is_empty() and attempt.meter(bridged) == Fraction(4, 1)
}
