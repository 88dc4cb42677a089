.symbol {
  fill: none;
  stroke: currentColor;
  stroke-width: 3;
  stroke-linecap: round;
  stroke-linejoin: round;
}

.solid { fill: currentColor }
.body { stroke: #00000080 }
