.shadow, .post .shadow { fill: #00000055; stroke: none }
.rim { stroke: #6f787b }
.floor { stroke: #7d878a; stroke-width: 4 }

text { font-family: var(--font-heading) }
.gilt { fill: none; stroke: var(--brass) }
.beads { stroke-width: 3; stroke-dasharray: 0 9; stroke-linecap: round }
.plaque { fill: var(--paper); stroke: var(--brass); stroke-width: 5 }
.title { fill: currentColor; font-size: 38px; font-weight: bold }
.slogan { fill: currentColor; font-size: 18px; font-style: italic }
.small-print { fill: #f7e2a8; font-size: 17px; font-weight: bold; letter-spacing: 4px }

.post { stroke: #74500f }
.post text { fill: #402a04; stroke: none; font-size: 23px; font-weight: bold }

.sleeving { fill: none; stroke: #5e3416; stroke-width: 7; stroke-linejoin: round }
.copper { fill: none; stroke: #cd8248; stroke-width: 4; stroke-linejoin: round }
.insides text { fill: #20282b; font: bold 17px var(--font-sans) }

.lid { transform-origin: 13px 0 }
.lid.off { opacity: 0; rotate: -24deg; translate: -60px -260px; scale: 1.12 }

/* The curve starts slowly, as if the lid were stuck. */
@media (prefers-reduced-motion: no-preference) {
  .lid.off { transition: all 0.9s cubic-bezier(0.8, -0.12, 0.6, 1), opacity 0.3s 0.6s }
}
