.outcome {
  display: block;
  margin: 0;
}

dt { color: var(--foreground); font-weight: 600 }
dd { margin: 0 }

.figure {
  color: var(--tone);
  font-size: 1.9rem;
  font-weight: 700;
  font-variant-numeric: tabular-nums;
  letter-spacing: -0.02em;
  line-height: 1.15;
}

.detail { color: var(--muted-foreground); font-size: 0.85rem }
