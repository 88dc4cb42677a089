.red { color: var(--red-lead) }
.black { color: var(--black) }
.yellow { color: var(--yellow) }
.green { color: var(--green) }
.loose { color: var(--paper) }

.cable { fill: none; stroke-linecap: round }
.shadow { stroke: #00000050; stroke-width: 9; translate: 1px 3px }
.sleeve { stroke: currentColor; stroke-width: 8 }
.shine { stroke: #ffffff55; stroke-width: 2; translate: -1px -1.5px }

.jaws, .teeth { stroke: #535b5e }
.jaws { fill: #dde2e4 }
.teeth { fill: none }
.boot { fill: currentColor; stroke: #ffffff90; stroke-width: 1.5 }
.clip text { fill: white; font-size: 19px; font-weight: bold }
