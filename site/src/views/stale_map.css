/* With fewer than ten routes, the rows and then the bars grow into the room that's left. */
.stale-map {
  --row-height: clamp(1.85rem, 18.5rem / var(--routes), 4rem);
  --heading-height: clamp(3.4rem, 21.9rem - var(--routes) * var(--row-height), 10rem);
  --shade-1: light-dark(#fde6c4, #453429);
  --shade-2: light-dark(#fbc384, #7a452b);
  --shade-3: light-dark(#f3914c, #bb5a2d);
  --shade-4: light-dark(#d9501f, #f5803f);
  --shade-5: light-dark(#94260f, #ffc58a);
}

.hot-spots { display: flex; flex-wrap: wrap; align-items: center; gap: 0.4rem }
.hot-spots button { border-radius: 1rem }
.hot-spots button[aria-pressed="true"] { outline: 1.5px solid var(--rose) }
.hot-spots b { color: var(--rose) }

.route {
  display: flex;
  justify-content: start;
  gap: 0.5rem;
  min-height: 0;
  margin-block: 1px;
  padding: 0 0.45rem;
  align-items: center;
  border: 1px solid var(--rule);
  border-radius: 5px;
  font-size: inherit;
  cursor: pointer;
}

.route:hover { border-color: var(--foreground) }

.route[aria-pressed="true"] {
  border-color: var(--foreground);
  background: var(--foreground);
  color: var(--panel);
}

.rises-by-day {
  display: grid;
  grid-template-columns: repeat(60, minmax(0, 1fr));
  height: var(--heading-height);
  padding-block: 0.2rem;
}

.rises-by-day div { display: flex; align-items: end }
.rises-by-day .faded { opacity: 0.3 }

.rises-by-day i {
  flex: 1;
  margin-inline-end: var(--cell-gap);
  border-radius: 2px 2px 0 0;
  background: var(--rose);
}

@media (forced-colors: active) {
  .rises-by-day .faded { opacity: 0.6 }
}
