/* This takes no room until a file has been chosen. */
.log-panel:has(p) {
  padding: 0.3rem var(--gutter);
  border-bottom: 1px solid var(--rule);
  background: var(--panel);
  font-size: 0.9rem;
  overflow-wrap: anywhere;
}

.log-panel p { margin: 0.3rem 0 }
.panel p { margin: 0 }

.reading { display: flex; align-items: center; gap: 0.5rem }
.open-file { display: flex; flex-wrap: wrap; gap: 0 1rem }
.open-file :global(svg) { margin-inline-end: 0.4rem }

.refusal {
  margin-block: 0.4rem;
  padding: 0.2rem 0.8rem;
  border-inline-start: 3px solid var(--rose);
  background: color-mix(in srgb, var(--rose) 9%, transparent);
}

details { margin: 0; padding: 0; border: 0 }
summary { width: fit-content; padding-block: 0.2rem; color: var(--muted-foreground) }

ul { margin: 0.2rem 0 0.4rem; padding: 0; columns: 34rem; list-style: none }
li { margin: 0; padding-block: 0.1rem; break-inside: avoid }
