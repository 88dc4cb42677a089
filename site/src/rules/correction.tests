import random
import ./deduction { most_telling }
import ./samples { samples }
import ./shelf { Tin }
import ./solver { reading }
import ./wiring { diode, resistor, reversed_diode, wire, wired }

// Presses Hint until it's unavailable.
fn corrections(drawn: [Branch], suspects: [Circuit]) -> List<Correction> {
  answers = answers_among(suspects)
  var drawing = wired(drawn), made = List<Correction>()
  while next_correction(drawing, answers) is some(correction) {
    drawing = correction.apply(drawing)
    made.push(correction)
    expect made.size <= 10
  }

  made
}

test "a part is drawn, rubbed out, swapped or turned round, and a right one is left" {
  answer = wired([resistor(:ab, 1), resistor(:ad, 2), reversed_diode(:bc), resistor(:cd, 6)])
  expect corrections([resistor(:cd, 6), diode(:bc), resistor(:ad, 3), wire(:ac)], [answer]) == [
    :draw(resistor(:ab, 1)),
    :rub_out(wire(:ac)),
    :swap(resistor(:ad, 3), resistor(:ad, 2)),
    :swap(diode(:bc), reversed_diode(:bc)),
  ]
}

test "ten wrong places take ten hints, in the order of the places and not of the drawing" {
  answer = wired([resistor(:ad, 3), diode(:a_tag), resistor(:c_tag, 2), reversed_diode(:b_tag)])
  made = corrections(Place.all.reversed().map(place => wire(place)), [answer])
  expect made.map(it => it.place())
    == [:ab, :ac, :ad, :bc, :bd, :cd, :a_tag, :b_tag, :c_tag, :d_tag]
}

test "there's no correction until the suspects behave alike, or if there are none" {
  expect corrections([], [wired([wire(:ab)]), wired([wire(:cd)])]).is_empty()
  expect corrections([wire(:ab)], []).is_empty()
}

const star = [resistor(:a_tag, 2), resistor(:c_tag, 2), resistor(:d_tag, 2)]
const triangle = [resistor(:ac, 6), resistor(:ad, 6), resistor(:cd, 6)]

test "hints finish whichever answer the student has begun" {
  suspects = [wired(triangle), wired(star)]
  expect corrections(star[1..], suspects) == [:draw(star[0])]
  expect corrections(triangle[1..], suspects) == [:draw(triangle[0])]
}

test "a right drawing is left alone, even with other parts or an idle one" {
  expect corrections(triangle, [wired(star)]).is_empty()
  expect corrections(triangle[..] + [wire(:b_tag)], [wired(triangle)]).is_empty()
}

// Boot Polish's list allows both of these, and they behave alike.
test "hints lead to a circuit with an idle part only if no other fits" {
  idle = wired([resistor(:bd, 3), reversed_diode(:cd), resistor(:a_tag, 1)])
  sound = wired([resistor(:bd, 3), reversed_diode(:c_tag), diode(:d_tag)])
  expect corrections([resistor(:bd, 3), resistor(:a_tag, 1)], [idle, sound])
    == [:rub_out(resistor(:a_tag, 1)), :draw(reversed_diode(:c_tag)), :draw(diode(:d_tag))]
  expect corrections([], [idle]) == [:draw(resistor(:bd, 3)), :draw(reversed_diode(:cd))]
}

fn suspects_after_hints(tin: Tin, contents: Circuit) -> List<Circuit> {
  var suspects = tin.stock().circuits()
  while most_telling(suspects) is some(hookup) {
    suspects.retain(it => reading(it, hookup) == reading(contents, hookup))
  }

  suspects
}

test "on every tin, hints change one place each, in order, and stop at the first right drawing" {
  set_time_limit(5m)
  (tin, batch) = (Tin.all[each(0..12)], each(1, 2, 3))
  contents = tin.contents(batch)
  suspects = suspects_after_hints(tin, contents)
  var rng = random.new(batch)
  for sample in samples(batch, 20) {
    // Some drawings are mostly right already.
    begun = suspects[rng.below(suspects.size)].branches
    drawn = if rng.below(2) == 0 {
      sample.circuit.branches
    } else {
      begun + sample.circuit.branches.filter(_ => rng.below(4) == 0)
    }

    var drawing = wired(drawn), last = -1
    for correction in corrections(drawn, suspects) {
      expect judge(contents, drawing) != :accepted
      next = correction.apply(drawing)
      expect Place.all.filter(it => next.at(it) != drawing.at(it)) == [correction.place()]
      expect Int(correction.place()) > last
      (drawing, last) = (next, Int(correction.place()))
    }

    expect judge(contents, drawing) == :accepted
  }
}
