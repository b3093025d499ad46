.receipts {
  display: grid;
  grid-template-columns: repeat(auto-fit, minmax(13rem, 1fr));
  gap: 1.1rem;
}

/* Neighbors share the rows for their five parts, so a line that wraps in one makes room in all. */
.receipt {
  display: grid;
  grid-row: span 5;
  grid-template: subgrid / minmax(0, 1fr);
  row-gap: 0;
  padding: 0.9rem 1.1rem;
  border: 1px solid var(--rule);
  border-radius: 12px;
  background: var(--panel);
  overflow: hidden;
}

.receipt > .muted { grid-row: 2 / -1 }
small { text-wrap: balance }

h3 {
  margin: -0.9rem -1.1rem 0.8rem;
  padding: 0.55rem 1.1rem;
  background: var(--night);
  color: #fff;
  font-size: 0.9rem;
}

.flight { display: flex; align-items: center; gap: 0.6rem; margin: 0; font-size: 1.4rem; font-weight: 700 }
.flight :global(svg) { color: var(--muted-foreground); rotate: 45deg }

dl {
  display: flex;
  flex-direction: column;
  gap: 0.15rem;
  margin: 0.7rem 0;
  padding-top: 0.7rem;
  border-top: 2px dashed var(--rule);
  font-size: 0.9rem;
  font-variant-numeric: tabular-nums;
}

dl div { display: flex; justify-content: space-between }
dt, dd { margin: 0; color: inherit; font: inherit }

.judged { color: var(--tone); font-weight: 700 }
.extra { color: var(--muted-foreground) }
.total { margin-top: auto; padding-top: 0.3rem; border-top: 1px solid var(--rule); font-weight: 600 }

footer { display: flex; align-items: center; justify-content: space-between; font-size: 0.9rem }

.stamp {
  padding: 0.1rem 0.5rem;
  border: 2px solid;
  border-radius: 5px;
  color: var(--tone);
  font-size: 0.78rem;
  letter-spacing: 0.06em;
  text-transform: uppercase;
  rotate: -2deg;
}
