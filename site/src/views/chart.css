.chart { display: block; width: 100%; max-width: 36rem; margin-inline: auto; overflow: visible }

line { stroke: var(--rule) }
text { fill: var(--muted-foreground); font-size: 11.5px; text-anchor: middle }
.y-tick { text-anchor: end }

@media (max-width: 28rem) {
  text { font-size: 12.5px }
}
