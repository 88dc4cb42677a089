.shadow, .post .shadow { fill: #00000055; stroke: none }
.rim { stroke: #6f787b }
.floor { stroke: #7d878a; stroke-width: 4 }

text { font-family: var(--font-heading) }
.gilt { fill: none; stroke: var(--brass) }
.beads { stroke-width: 3; stroke-dasharray: 0 9; stroke-linecap: round }
.plaque { fill: var(--paper); stroke: var(--brass); stroke-width: 5 }
.title { fill: currentColor; font-size: 38px; font-weight: bold }
.slogan { fill: currentColor; font-size: 18px; font-style: italic }
.small-print { fill: #f7e2a8; font-size: 17px; font-weight: bold; letter-spacing: 4px }

.post { stroke: #74500f }
.post text { fill: #402a04; stroke: none; font-size: 23px; font-weight: bold }
