path { transition: d var(--glide) ease-out }

.band { fill: var(--tone); stroke: var(--tone); opacity: 0.14 }
.line { fill: none; stroke: var(--tone); stroke-width: 2.2; stroke-linejoin: round }
.ghost-line { fill: none; stroke: var(--foreground); stroke-dasharray: 3 4; opacity: 0.6 }

/* The unseen stroke makes a point easier to hover over. */
circle {
  fill: var(--tone);
  stroke: transparent;
  stroke-width: 16;
  transition: cy var(--glide) ease-out;
}

circle:hover { stroke: color-mix(in srgb, var(--tone) 25%, transparent) }
