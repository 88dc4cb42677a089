.strap { fill: none; stroke: #8b9496; stroke-width: 6 }
.battery text { fill: var(--paper); font-size: 15px }
.battery .volts { font-size: 29px; font-weight: bold }

.case { fill: var(--meter-case); stroke: #65463380; stroke-width: 3 }
.apron { fill: var(--meter-case) }
.face { fill: var(--paper) }
.mark line { stroke: var(--meter-scale); stroke-width: 1.5 }
.mark text { fill: var(--meter-scale); font-size: 15px }
.unit { fill: #75664f; font: italic 15px var(--font-heading) }
.needle { stroke: #c22f20; stroke-width: 2.5; stroke-linecap: round }
.window { fill: #150e0a; stroke: #a9853a }
.readout { fill: #ffd77a; font-size: 24px; font-weight: bold }
.readout.blank { fill: #a8957a; font: italic 18px var(--font-heading) }

@media (prefers-reduced-motion: no-preference) {
  .needle { transition: rotate 0.6s cubic-bezier(0.3, 1.35, 0.5, 1) }
}
