// A circuit's sum, as a student would write it.
import ../rules/fraction { Fraction }
import ../rules/laws { battery_kilohms, battery_volts }
import ../rules/sum { Piece, Step }
import ../rules/working { Working }

pub view WrittenSum(working: Working) {
  milliamps = working.milliamps

  <div class="sum">
    match working.sum {
      :no_path => <p>"There's no path from red to black, so it reads 0 mA."</p>
      :no_resistor => {
        <p>"No resistor is in the way."</p>
        <LastLine kilohms={Fraction(0, 1)} milliamps={milliamps}/>
      }
      :bridge(red_volts, kilohms) => {
        <p>
          "The resistors form a bridge, so divide the red clip's voltage by the battery's current."
        </p>
        <Equation left="{red_volts.text()} V ÷ {milliamps.text()} mA" right="{kilohms.text()} kΩ"/>
        <LastLine kilohms={kilohms} milliamps={milliamps}/>
      }
      :steps(steps, whole) => {
        if steps.is_empty() {
          <p>"The " <Named piece={whole}/> " is the only resistor in the way."</p>
        } else {
          <ol>
            for index, step in steps key index { <WrittenStep step={step}/> }
          </ol>
        }
        <LastLine kilohms={whole.kilohms()} milliamps={milliamps}/>
      }
    }
  </div>
}

view WrittenStep(step: Step) {
  (a, b) = (step.one.kilohms().text(), step.other.kilohms().text())

  <li>
    <p>
      <Named piece={step.one}/> " and " <Named piece={step.other}/> " "
      <strong>"in {step.joining.name}"</strong>
    </p>
    <Equation
      left={if step.joining == :series { "{a} + {b}" } else { "({a} × {b}) ÷ ({a} + {b})" }}
      right="{step.together.kilohms().text()} kΩ"
    />
  </li>
}

view Named(piece: Piece) {
  name = match piece.source {
    :resistor(place) => place.label()
    :step(number) => "step {number}"
  }

  <span>"{piece.kilohms().text()} kΩ ({name})"</span>
}

view LastLine(kilohms: Fraction, milliamps: Fraction) {
  <div class="last">
    <Equation
      left="{battery_volts} ÷ ({battery_kilohms} + {kilohms.text()})"
      right="{milliamps.text()} mA"
    />
  </div>
}

view Equation(left: Str, right: Str) {
  <p class="equation">"{left} " <span>"= {right}"</span></p>
}
