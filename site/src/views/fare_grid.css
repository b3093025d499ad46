.fare-grid,
.day-axis {
  display: grid;
  grid-template-columns: repeat(60, minmax(0, 1fr));
}

.fare-grid { grid-auto-rows: var(--row-height) }

/* Fading by color, with no opacity or transition, keeps 600 cells quick to paint while brushing. */
.shade { background: color-mix(in srgb, var(--fill) var(--strength, 100%), var(--panel)) }
.faded { --strength: 38% }

.shade:not([data-shade]) {
  background: repeating-linear-gradient(135deg, var(--unknown) 0 1px, transparent 1px 4px);
}

.fare-grid .shade {
  margin-block: 1px;
  margin-inline-end: var(--cell-gap);
  border-radius: calc(2 * var(--cell-gap));
}

.fare-grid .shade:hover { outline: 2px solid var(--foreground); z-index: 1 }

.shade[data-shade="0"] { --fill: var(--blank) }
.shade[data-shade="1"] { --fill: var(--shade-1) }
.shade[data-shade="2"] { --fill: var(--shade-2) }
.shade[data-shade="3"] { --fill: var(--shade-3) }
.shade[data-shade="4"] { --fill: var(--shade-4) }
.shade[data-shade="5"] { --fill: var(--shade-5) }

.day-axis {
  padding-top: 0.15rem;
  color: var(--muted-foreground);
  font-size: 0.75rem;
}

.day-axis span { justify-self: center }

.shade-key {
  display: flex;
  flex-wrap: wrap;
  gap: 0.1rem 0.75rem;
  margin: 0;
  color: var(--muted-foreground);
  font-size: 0.78rem;
}

.shade-key .shade {
  display: inline-block;
  width: 0.75rem;
  height: 0.75rem;
  margin-inline-end: 0.3rem;
  border: 1px solid var(--rule);
  border-radius: 2px;
  vertical-align: -0.1rem;
}

@media (forced-colors: active) {
  /* The shades are further apart, and run from the person's own background to their text color. */
  .shade[data-shade="1"] { --fill: color-mix(in srgb, var(--shade-4) 42%, Canvas) }
  .shade[data-shade="2"] { --fill: color-mix(in srgb, var(--shade-4) 70%, Canvas) }
  .shade[data-shade="3"] { --fill: var(--shade-4) }
  .shade[data-shade="4"] { --fill: color-mix(in srgb, var(--shade-4) 60%, CanvasText) }
  .shade[data-shade="5"] { --fill: color-mix(in srgb, var(--shade-4) 20%, CanvasText) }

  /* Fading alone is too faint here, so a fare outside the focus is shorter too. */
  .fare-grid .shade.faded {
    --strength: 60%;
    padding-block: calc(var(--row-height) / 3);
    background-clip: content-box;
  }
}
