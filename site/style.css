@import "stet/look";

@palette { color: #3f4fc4; gray: cool }

:root {
  --radius: 8px;
  --night: #14203c;
  --paper: light-dark(#f4f3ef, #0d1220);
  --panel: light-dark(#fff, #161d30);
  --rule: light-dark(#e3e2dc, #2a334b);
  --blank: light-dark(#f4f1ea, #232d46);
  --rose: light-dark(#cf3f16, #ff8656);
  --dropped: light-dark(#0a7c8c, #4cc6d6);
  --held: light-dark(#566380, #8f9dbd);
  --unknown: light-dark(#b4b7bf, #4b556e);
  --plan: light-dark(#3f4fc4, #98a4ff);
  --secondary: light-dark(#ebedf4, #252f49);
}

html,
body { background: var(--paper) }

/* Each outcome has one color wherever it's drawn. What's unknown is hatched. */
.rose { --tone: var(--rose); --paint: var(--rose) }
.dropped { --tone: var(--dropped); --paint: var(--dropped) }
.held { --tone: var(--held); --paint: var(--held) }
.planned { --tone: var(--plan); --paint: var(--plan) }
.unknown {
  --tone: var(--muted-foreground);
  --paint: repeating-linear-gradient(135deg, var(--unknown) 0 2px, transparent 2px 5px);
}

.page { --gutter: max(1rem, (100vw - 84rem) / 2, 2.2vw) }

/* The curves glide to a new shape after a click, and follow a drag at once. */
.curves { --glide: 0.25s }
.curves.following { --glide: 0s }

main {
  display: grid;
  grid-template-columns: minmax(0, 1fr);
  gap: 1.1rem;
  padding: 1rem var(--gutter) 3rem;
}

.masthead {
  display: flex;
  flex-wrap: wrap;
  align-items: center;
  justify-content: space-between;
  gap: 0.75rem 2rem;
  padding: 0.9rem var(--gutter);
  background: var(--night);
  color: #fff;
}

.masthead h1 {
  display: flex;
  align-items: center;
  gap: 0.6rem;
  font-size: 1.5rem;
  letter-spacing: -0.015em;
}

.masthead h1 svg { color: #ffb454 }
.masthead p { margin: 0.15rem 0 0; color: #b9c3dd }

.masthead button {
  border: 1px solid #47557c;
  background: transparent;
  color: inherit;
}

.masthead button:hover { background: #26355c }

.sources { --gap: 0.5rem; display: grid; justify-items: start; gap: 0.15rem }
.sources a { color: #b9c3dd; font-size: 0.78rem }

.focus-bar {
  position: sticky;
  top: 0;
  z-index: 5;
  display: flex;
  align-items: center;
  justify-content: space-between;
  gap: 1rem;
  padding: 0.45rem var(--gutter);
  border-bottom: 1px solid var(--rule);
  background: var(--panel);
}

.focus-bar p { flex: 1; margin: 0; font-weight: 650 }
.focus-bar a { font-size: 0.9rem }

/* Whatever is scrolled to, by a link or by the keyboard, stops clear of the bar. */
main * { scroll-margin-top: 5rem }

.chapter {
  display: grid;
  grid-template-columns: minmax(0, 1fr);
  gap: 1.1rem;
  margin-top: 1.6rem;
}

.chapter h2 { font-size: 1.4rem; letter-spacing: -0.015em }
.chapter h2 + p { margin: 0.2rem 0 0; color: var(--muted-foreground) }

section > header {
  display: flex;
  flex-wrap: wrap;
  align-items: center;
  justify-content: space-between;
  gap: 0.5rem 1rem;
}

.explore {
  display: grid;
  grid-template-columns: minmax(0, 7fr) minmax(0, 4fr);
  gap: 1.1rem;
}

.curves {
  display: grid;
  grid-template-columns: repeat(auto-fit, minmax(min(20rem, 100%), 1fr));
  gap: 1.1rem;
}

.panel {
  display: grid;
  grid-template-columns: minmax(0, 1fr);
  align-content: space-between;
  gap: 0.6rem;
  padding: 0.9rem 1.1rem;
  border: 1px solid var(--rule);
  border-radius: 12px;
  background: var(--panel);
}

.panel :is(h2, h3) { font-size: 1.05rem }
.panel hgroup p { margin: 0; color: var(--muted-foreground); font-size: 0.85rem }

/* A map is a grid of fares, with a column of routes before it and a column of figures after. */
.map {
  --cell-gap: 1px;
  display: grid;
  grid-template-columns: auto minmax(0, 1fr) 3.1rem;
  column-gap: 0.6rem;
  font-size: 0.85rem;
}

.map-routes,
.map-figures {
  display: grid;
  grid-template-columns: minmax(0, 1fr);
  grid-template-rows: var(--heading-height);
  grid-auto-rows: var(--row-height);
  white-space: nowrap;
}

.map-routes b { font-family: ui-monospace, Menlo, Consolas, monospace }
.map-figures { align-items: center; justify-items: end; font-variant-numeric: tabular-nums }
.map-heading { align-self: end; padding-bottom: 0.2rem; white-space: normal }

/* A log's shares can be "unknown", and its routes have longer names. */
.logged .map { grid-template-columns: auto minmax(0, 1fr) 3.6rem }

/* A long map keeps its days in view, and on a wide screen, the charts that are beside it. */
.many-routes .map-foot {
  position: sticky;
  bottom: 0;
  z-index: 2;
  background: var(--panel);
  box-shadow: -3px 0 var(--panel), 3px 0 var(--panel);
}

@media (width > 62rem) {
  .many-routes :is(.curves, .returns) { position: sticky; top: 3.8rem; align-self: start }
}

.curve-key {
  display: flex;
  flex-wrap: wrap;
  justify-content: center;
  gap: 0 1rem;
  margin: 0;
  color: var(--muted-foreground);
  font-size: 0.78rem;
}

.swatch {
  display: inline-block;
  width: 0.7rem;
  height: 0.7rem;
  margin-inline-end: 0.4rem;
  border-radius: 2px;
  background: var(--paint);
}

.schedule { grid-template-rows: auto 1fr auto }
.schedule hgroup { flex: 1 1 20rem }
.schedule table :is(th, td) { background: var(--panel) }
.schedule table tbody td { height: auto; padding-block: 0.35rem }

@media (max-width: 62rem) {
  .explore { grid-template-columns: minmax(0, 1fr) }
}

@media (max-width: 44rem) {
  .panel { padding-inline: 0.7rem }
  .map { --cell-gap: 0px; grid-template-columns: 3.2rem minmax(0, 1fr) 2.6rem; column-gap: 0.4rem }
  .logged .map { grid-template-columns: 3.7rem minmax(0, 1fr) 3rem; font-size: 0.72rem }
  .logged .map-routes > :is(button, span) { justify-content: center; padding-inline: 0 }
  .logged .day-axis span { font-size: 0.65rem }
  .map small { font-size: 0.72rem }
  .masthead h1 { font-size: 1.2rem }
}

@media (prefers-reduced-motion: reduce) {
  * { transition: none !important }
}

/* High contrast mode wipes out backgrounds, which are all that these marks are drawn with. */
@media (forced-colors: active) {
  :root {
    --panel: Canvas;
    --blank: color-mix(in srgb, CanvasText 12%, Canvas);
    --unknown: CanvasText;
  }

  .shade, .swatch, .split-bar, .rises-by-day, .track, .window { forced-color-adjust: none }
}
