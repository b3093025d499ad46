path { fill: none; stroke-linejoin: round }

.lead { fill: var(--plan); opacity: 0.1 }
.evenly { stroke: var(--held); stroke-width: 1.5 }
.best { stroke: var(--plan); stroke-width: 2.5 }
.ceiling { stroke: var(--rose); stroke-dasharray: 5 4 }
.plumb { stroke: var(--plan); stroke-dasharray: 2 3 }

circle { fill: var(--plan); stroke: var(--panel); stroke-width: 2 }
