.replay { align-content: start; gap: 1.2rem }
.missing { align-self: start }

.comparison {
  display: grid;
  grid-template-columns: auto minmax(0, 1fr) 2.8rem;
  align-items: center;
  gap: 0.4rem 0.7rem;
  font-size: 0.9rem;
}

.comparison b { grid-column: 1 / -1 }

.track { height: 1.4rem; overflow: hidden; border-radius: 4px; background: var(--blank) }
.track i { display: block; height: 100%; background: var(--paint) }

/* Only the replayed bar is animated, since the other changes at every step of a brush. */
.track:last-of-type i { transition: width 0.5s ease-out }

.count { font-variant-numeric: tabular-nums; font-weight: 600; text-align: end }
.verdict { margin: 0; padding: 0.7rem 0.9rem; border-radius: 8px; background: var(--selected) }
