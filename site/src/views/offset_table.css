.scope { margin: 0; font-weight: 600 }
.track { position: relative; height: 1rem }

.track::before {
  content: "";
  position: absolute;
  inset: -0.5rem auto -0.5rem 50%;
  border-left: 1px solid var(--input);
}

.bar {
  position: absolute;
  inset-block: 0;
  left: 50%;
  border-radius: 0 3px 3px 0;
  background: var(--forward);
  transition: width 200ms;
}

.bar.loss { left: auto; right: 50%; border-radius: 3px 0 0 3px; background: var(--loss) }
.doubtful { margin-inline-start: 0.4rem; font-size: 0.78rem }

.totals { display: flex; flex-wrap: wrap; justify-content: end; gap: 0.5rem 2.5rem; margin: 0 }
.totals > div { display: block; text-align: end }
dt { color: var(--muted-foreground); font-size: 0.78rem; font-weight: 400 }
dd { margin: 0; font-size: 1.25rem; font-weight: 600 }

/* Once the whole table fits, each total ends where its column's figures do. The last column takes
   the room that's over, and so does its total. One that's too long pushes the others back. */
@media (min-width: 1024px) {
  .totals { flex-wrap: nowrap; gap: 0 }
  .totals > div { flex: 0 1 var(--span); padding-inline: 0.75rem; white-space: nowrap }
  .totals > div:first-child { flex-shrink: 1000 }
  .totals > div:last-child { flex: 1 0 auto; padding-inline-end: 0 }
}
