// Each part as a symbol on paper, and as the real thing. They lie along the x axis, centered on 0,
// and a diode conducts to the right.
import ../rules/circuit { Part }

pub const part_length = 56.0

pub view Symbol(part: Part) {
  <g class="symbol">
    match part {
      :wire => <path d="M-28 0H28"/>
      :resistor(_) => <path d="M-28 0h4l4-10 8 20 8-20 8 20 8-20 8 20 4-10h4"/>
      :diode => <path class="solid" d="M-28 0H28M-11-12V12L11 0ZM11-12V12"/>
    }
  </g>
}

// The first band of the resistor color code. Black and red follow it, for thousands.
table digit_color(digit: Int) -> Literal {
  1    => "#6e3f1c"
  2    => "#d12b1f"
  3    => "#f27c0d"
  else => "#2459c9"
}

pub view Component(part: Part) {
  match part {
    :wire => <rect class="body" x="-30" y="-5" width="60" height="10" rx="3" fill="#2f7fc1"/>
    :resistor(kilohms) => {
      <path
        class="body"
        fill="#e6cb9a"
        d="M-20-12q5 0 8 2h24q3-2 8-2 9 0 9 12t-9 12q-5 0-8-2h-24q-3 2-8 2-9 0-9-12t9-12Z"
      />
      <rect x="-22" y="-12" width="7" height="24" fill={digit_color(kilohms)}/>
      <rect x="-9" y="-10" width="5" height="20" fill="#1b1b1b"/>
      <rect x="2" y="-10" width="5" height="20" fill="#d12b1f"/>
      <rect x="18" y="-12" width="4" height="24" fill="#b8922e"/>
    }
    :diode => {
      <rect class="body" x="-26" y="-12" width="52" height="24" rx="5" fill="#212327"/>
      <path d="M13-12h7v24h-7ZM-7-7V7L8 0Z" fill="#e3e7e8"/>
    }
  }
}
