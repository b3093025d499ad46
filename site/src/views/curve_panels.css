.curve-key {
  display: flex;
  flex-wrap: wrap;
  justify-content: center;
  gap: 0 1rem;
  margin: 0;
  color: var(--muted-foreground);
  font-size: 0.78rem;
}

.likely { --paint: color-mix(in srgb, var(--held) 22%, transparent) }

.dashes {
  display: inline-block;
  width: 1.1rem;
  margin-inline-end: 0.4rem;
  border-top: 1.5px dashed var(--foreground);
  vertical-align: middle;
}
