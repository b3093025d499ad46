.brush {
  position: relative;
  cursor: crosshair;
  user-select: none;
  touch-action: pan-y;
}

.window {
  position: absolute;
  inset-block: 0;
  border-radius: 3px;
  outline: 2px solid var(--foreground);
  pointer-events: none;
}

.window::before,
.window::after {
  content: "";
  position: absolute;
  top: 0.9rem;
  width: 7px;
  height: 1.5rem;
  border-radius: 4px;
  background: var(--foreground);
}

.window::before { left: -1px }
.window::after { right: -1px }

/* The thumbs point with their inner edges, which this lines up with the first and last days. */
.day-slider { margin-inline: calc(100% / 120 - 16px) }

/* The browser's own sliders, which the look falls back to, would each fill from their left end. */
@media (forced-colors: active) {
  .day-slider :global(input) {
    --ring: CanvasText;
    --input: color-mix(in srgb, CanvasText 30%, Canvas);
    appearance: none;
    forced-color-adjust: none;
  }
}
