.current {
  fill: none;
  stroke: var(--current-color, #fff06a);
  stroke-width: 8;
  stroke-linecap: round;
  stroke-dasharray: 0 18;
}

.backward { animation-direction: reverse }

@media (prefers-reduced-motion: no-preference) {
  .current { animation-name: run; animation-timing-function: linear; animation-iteration-count: infinite }
}

@keyframes run {
  to { stroke-dashoffset: -18 }
}
