// The tin itself: its tray, what's in it, its lid and its brass terminals.
import ../rules/circuit { Circuit }
import ../rules/hookup { terminals }
import ../rules/shelf { Tin }
import ./labels { enamel, slogan }
import ./layout { position, route }
import ./parts { Component }

pub view Tray() {
  <defs>
    <linearGradient id="steel" x2="1" y2="1">
      <stop offset="0" stop-color="#eef1f1"/>
      <stop offset="0.45" stop-color="#c3cacc"/>
      <stop offset="0.6" stop-color="#dfe4e5"/>
      <stop offset="1" stop-color="#a4adb0"/>
    </linearGradient>
    <linearGradient id="sheen" x2="0.6" y2="1">
      <stop offset="0" stop-color="#fff" stop-opacity="0.25"/>
      <stop offset="0.45" stop-color="#888" stop-opacity="0"/>
      <stop offset="1" stop-color="#000" stop-opacity="0.28"/>
    </linearGradient>
    <radialGradient id="brass" cx="0.35" cy="0.3" r="0.85">
      <stop offset="0" stop-color="#fff2bf"/>
      <stop offset="0.5" stop-color="#e2b650"/>
      <stop offset="1" stop-color="#966a1a"/>
    </radialGradient>
  </defs>
  <rect class="shadow" x="10" y="4" width="544" height="370" rx="46"/>
  <rect class="rim" x="8" y="-5" width="544" height="370" rx="46" fill="url(#steel)"/>
  <rect class="floor" x="19" y="6" width="522" height="348" rx="36" fill="url(#steel)"/>
}

pub view Insides(contents: Circuit, has_tag: Bool) {
  <g class="insides">
    for branch in contents.branches {
      <path class="sleeving" d={route(branch.place, has_tag).path()}/>
      <path class="copper" d={route(branch.place, has_tag).path()}/>
    }
    for branch in contents.branches {
      way = route(branch.place, has_tag)
      <g class="part" transform={way.placing(branch)}><Component part={branch.part}/></g>
      <text x={way.label.x} y={way.label.y}>{branch.part.label()}</text>
    }
    if has_tag {
      <circle class="rim" cx={position(:tag).x} cy={position(:tag).y} r="14" fill="url(#steel)"/>
    }
  </g>
}

pub view Lid(tin: Tin, batch: Int, is_off: Bool) {
  <g class="lid" class.off={is_off} style.color={enamel(tin)}>
    <rect x="13" y="0" width="534" height="360" rx="41" fill="currentColor"/>
    <rect class="gilt" x="29" y="16" width="502" height="328" rx="28" stroke-width="3"/>
    <rect class="gilt beads" x="39" y="26" width="482" height="308" rx="20"/>
    <ellipse class="plaque" cx="280" cy="180" rx="186" ry="64"/>
    <ellipse cx="280" cy="180" rx="178" ry="57" fill="none" stroke="currentColor"/>
    <text class="small-print" x="280" y="84">"TIN № {tin.number()}"</text>
    <text class="title" x="280" y="168">{tin.title}</text>
    <text class="slogan" x="280" y="206">{slogan(tin)}</text>
    <text class="small-print" x="280" y="278">"BATCH {batch}"</text>
    <rect x="13" y="0" width="534" height="360" rx="41" fill="url(#sheen)"/>
  </g>
}

pub view Posts() {
  for terminal in terminals {
    <g class="post" transform="translate({position(terminal).text()})">
      <circle class="shadow" cx="2" cy="4" r="27"/>
      <path d="M27 0 13.5 23.4H-13.5L-27 0-13.5-23.4H13.5Z" fill="url(#brass)"/>
      <circle r="18" fill="url(#brass)"/>
      <text>{terminal.label}</text>
    </g>
  }
}
