.chart { display: block; width: 100%; max-width: 36rem; margin-inline: auto; overflow: visible }

line { stroke: var(--rule) }
text { fill: var(--muted-foreground); font-size: 11.5px; text-anchor: middle }
.y-tick { text-anchor: end }

.slice { fill: transparent }
.slice:hover { fill: color-mix(in srgb, var(--foreground) 7%, transparent) }
.slice:focus:not(:focus-visible) { outline: none }

@media (max-width: 28rem) {
  text { font-size: 12.5px }
}
