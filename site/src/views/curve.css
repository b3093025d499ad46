path { transition: d var(--glide) ease-out }

.band { fill: var(--tone); stroke: var(--tone); opacity: 0.14 }
.line { fill: none; stroke: var(--tone); stroke-width: 2.2; stroke-linejoin: round }
.ghost-line { fill: none; stroke: var(--foreground); stroke-dasharray: 3 4; opacity: 0.6 }

circle { fill: var(--tone); transition: cy var(--glide) ease-out }
