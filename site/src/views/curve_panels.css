.likely { --paint: color-mix(in srgb, var(--held) 22%, transparent) }

.dashes {
  display: inline-block;
  width: 1.1rem;
  margin-inline-end: 0.4rem;
  border-top: 1.5px dashed var(--foreground);
  vertical-align: middle;
}
