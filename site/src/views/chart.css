.chart { padding: 1.7rem 1.6rem 2.8rem 3rem }
.chart > svg { display: block; width: 100%; height: var(--chart-height, 15rem); overflow: visible }
.grid { stroke: var(--border) }
text { fill: var(--muted-foreground); font-size: 0.78rem; text-anchor: middle }
.y-tick { text-anchor: end }
.dot-label { fill: currentColor; stroke: var(--card); stroke-width: 4; paint-order: stroke; font-weight: 700 }
circle { fill: var(--dot-fill, currentColor); stroke: currentColor; stroke-width: 2 }

polyline {
  fill: none;
  stroke: currentColor;
  stroke-width: var(--line-width, 3);
  stroke-linejoin: round;
  vector-effect: non-scaling-stroke;
}
