// What a click on the sketch does.
import ./circuit { Branch, Circuit, Part, Place }

pub type Tool = pencil(Part) | eraser

pub const tools: List<Tool> = [
  :pencil(:resistor(1)),
  :pencil(:resistor(2)),
  :pencil(:resistor(3)),
  :pencil(:resistor(6)),
  :pencil(:diode),
  :pencil(:wire),
  :eraser,
]

// Drawing a part over itself rubs it out, except that a diode is first turned round.
pub fn Tool.apply(self, take drawing: Circuit, place: Place) -> Circuit {
  :pencil(part) = self else return drawing.without(place)
  drawn = drawing.at(place)
  if drawn?.part != part { return drawing.adding(Branch { place, part }) }
  if drawn != Branch { place, part: :diode } { return drawing.without(place) }
  drawing.adding(Branch { place, part, is_reversed: true })
}
