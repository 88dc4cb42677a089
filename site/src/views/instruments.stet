// The battery and the meter, which stand above the tin.
import ../rules/fraction { Fraction }
import ../rules/laws { battery_kilohms, battery_volts }

const full_scale = battery_volts / battery_kilohms

pub view Battery() {
  <path class="strap" d="M196 92C236 92 214 140 262 140"/>
  <g class="battery" transform="translate(48 52)">
    <rect x="2" y="7" width="152" height="80" rx="10" fill="#00000055"/>
    <rect x="-11" y="26" width="16" height="28" rx="4" fill="url(#brass)"/>
    <rect width="152" height="80" rx="10" fill="#26303f"/>
    <path d="M40 0V80H10Q0 80 0 70V10Q0 0 10 0Z" fill="#c5402f"/>
    <text class="volts" x="20" y="40">"+"</text>
    <text class="volts" x="96" y="30">"{battery_volts} V"</text>
    <text x="96" y="58">"{battery_kilohms} kΩ built in"</text>
    <rect width="152" height="80" rx="10" fill="url(#sheen)"/>
  </g>
}

fn needle_degrees(milliamps: F64) -> F64 { milliamps * 96.0 / F64(full_scale) - 48.0 }

pub view Meter(shown: Fraction?) {
  <g transform="translate(385 6)">
    <rect x="-128" y="7" width="260" height="176" rx="18" fill="#00000055"/>
    <rect x="124" y="126" width="16" height="24" rx="4" fill="url(#brass)"/>
    <rect class="case" x="-130" width="260" height="176" rx="18"/>
    <rect class="face" x="-117" y="12" width="234" height="108" rx="9"/>
    <g transform="translate(0 156)">
      for mark in 0..=full_scale {
        <g class="mark" transform="rotate({needle_degrees(F64(mark))})">
          <line y1="-117" y2={if mark % 2 == 0 { -103 } else { -109 }}/>
          if mark % 2 == 0 { <text y="-128">"{mark}"</text> }
        </g>
      }
      <text class="unit" y="-68">"milliamperes"</text>
      <line
        class="needle"
        y1="-40"
        y2="-119"
        style.rotate="{needle_degrees(shown?.roughly() else 0.0)}deg"
      />
    </g>
    <rect class="apron" x="-117" y="114" width="234" height="54"/>
    <rect class="window" x="-98" y="124" width="196" height="41" rx="6"/>
    <text class="readout" class.blank={shown is none} y="145">
      if shown is some(milliamps) { "{milliamps.text()} mA" } else { "not read yet" }
    </text>
  </g>
}
