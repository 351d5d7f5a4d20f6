@import "stet/look";

@palette { color: #0f6b6b; gray: warm }

:root {
  --radius: 6px;
  --font-heading: "Iowan Old Style", "Palatino Linotype", Charter, Georgia, serif;
  --paper: light-dark(#f4f1ea, #121110);
  /* As on a finance spreadsheet, what's typed is blue and what's worked out is black. */
  --typed: light-dark(#1a4fc4, #93b8ff);
  --forward: light-dark(#0b7a75, #4fd1c5);
  --loss: light-dark(#c2492d, #f59a7f);
  --zero: light-dark(#3b3a52, #d5d3ea);
}

html, body { background: var(--paper) }

/* The frame */

.page {
  /* So that a press can nudge it (views/presses.stet). */
  position: relative;
  max-width: 100rem;
  margin-inline: auto;
  padding: 0 1.25rem 2rem;
  font-variant-numeric: tabular-nums;
}

.masthead {
  display: flex;
  flex-wrap: wrap;
  align-items: center;
  gap: 0.5rem 1rem;
  padding-block: 0.8rem;
}

h1 { display: flex; align-items: center; gap: 0.5rem; margin: 0; font-size: 1.4rem }
h1 svg { color: var(--primary-text) }

.masthead .row { --gap: 0.25rem; flex-basis: 100%; margin-inline-start: auto }
.settlement { display: flex; align-items: center; gap: 0.5rem }
.settlement input { width: 9.25rem; color: var(--typed) }
.masthead .age { align-self: center }

.unreadable { margin: 0 0 1rem }

main {
  display: grid;
  grid-template-columns: minmax(0, 1fr);
  gap: 1rem;
}

@media (min-width: 76rem) {
  main { grid-template-columns: 51.5rem minmax(0, 1fr) }
  #working, #offsets, #trades { grid-column: 1 / -1 }
  /* The totals stay in view beside both of the grids that they add up. */
  .beside-grids { grid-row: span 2 }
  #summary { position: sticky; top: 1rem }
  #offsets th:nth-child(3) { text-align: center }
  .masthead .row { flex-basis: auto }
  /* The row is at the far end, so this way the date stays put as its age comes and goes. */
  .masthead .age { order: -1; margin-inline-end: 0.5rem }
}

.panel {
  display: flex;
  flex-direction: column;
  gap: 0.75rem;
  padding: 1rem;
  border: 1px solid var(--border);
  border-radius: 10px;
  background: var(--card);
}

.panel > header {
  display: flex;
  flex-wrap: wrap;
  align-items: start;
  justify-content: space-between;
  gap: 0.25rem 1rem;
}

.panel hgroup { flex: 1 1 14rem }
.panel h2 { margin: 0; font-family: var(--font-heading); font-size: 1.2rem }
.panel > .empty { flex: 1; display: grid; place-content: center; min-height: 8rem }
.panel hgroup p { margin: 0.1rem 0 0; color: var(--muted-foreground); font-size: 0.82rem }

.footnote { margin: 0; color: var(--muted-foreground); font-size: 0.8rem }

.method {
  display: grid;
  grid-template-columns: repeat(auto-fit, minmax(16rem, 1fr));
  gap: 0.5rem 2rem;
  padding: 1.25rem 1rem 0;
  color: var(--muted-foreground);
  font-size: 0.8rem;
}

.method p { margin: 0 }

@media (max-width: 40rem) {
  .page { padding-inline: 0.5rem }
  .panel { padding-inline: 0.75rem }
}

/* The grids */

.scroller { max-height: 34rem }
.entry-grid td.typed { color: var(--typed); cursor: cell }
.entry-grid .prompt { color: var(--muted-foreground); font-style: italic }
/* The grid's own line gives way to ours (views/grid_news.stet). */
.entry-grid .grid-news:not(.reworded) { display: none }
.entry-grid .reworded { overflow-wrap: anywhere }
.entry-grid .remove { color: var(--muted-foreground) }
.entry-grid :is(th, td) { padding-inline: 0.5rem }
.entry-grid td { padding-block: 0; height: 2rem }
.panel :is(thead, tr) { --row-background: var(--card) }
.panel th { background: var(--card) }
.panel tr:has(.doubtful) { --row-background: var(--warning-soft) }

@media (min-width: 48rem) {
  #offsets td { padding-block: 0; height: 2rem }
}
