svg { position: absolute; inset: 0; width: 100%; height: 100%; pointer-events: none }

polyline {
  fill: none;
  stroke: var(--muted-foreground);
  stroke-linejoin: round;
  opacity: .6;
  marker-end: url(#tip);
}

polyline.critical { stroke: var(--critical); stroke-width: 2; opacity: 1; marker-end: url(#critical-tip) }
polyline.ignored { stroke-dasharray: 2 3 }

#tip { fill: var(--muted-foreground) }
#critical-tip { fill: var(--critical) }

line { stroke: var(--foreground); stroke-width: 2; stroke-dasharray: 5 4 }
line.refused { stroke: var(--broken) }
