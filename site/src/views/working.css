.reason { display: flex; align-items: center; min-height: 5.9rem; margin: 0 }

.sum {
  display: grid;
  grid-template-columns: repeat(auto-fit, minmax(9rem, 1fr));
  gap: 0.5rem;
  margin: 0;
}

.sum > div {
  display: flex;
  flex-direction: column;
  justify-content: space-between;
  padding: 0.5rem 0.75rem;
  border-radius: var(--radius);
  background: var(--muted);
}

.sum > .answer { background: color-mix(in srgb, var(--forward) 11%, var(--card)) }
dt { color: var(--muted-foreground); font-size: 0.78rem; font-weight: 400 }
dd { margin: 0; font-size: 1.25rem; font-weight: 600 }
.sign { color: var(--muted-foreground); font-weight: 400 }

details { max-width: 44rem; margin: 0; padding: 0; border: 0; font-size: 0.85rem }
summary { width: fit-content; padding: 0 }
.schedule { max-height: 26rem }
.schedule :global(td) { padding-block: 0; height: 1.9rem }
