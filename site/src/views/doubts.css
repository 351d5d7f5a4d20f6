#doubts { display: grid; gap: 0.5rem; font-size: 0.85rem }
p { margin: 0 }

.doubt {
  display: flex;
  flex-wrap: wrap;
  align-items: center;
  gap: 0.5rem;
  padding: 0.55rem 0.75rem;
  border-radius: var(--radius);
  background: var(--warning-soft);
}

.doubt p { flex: 1 1 14rem }
.doubt > :global(svg) { color: var(--warning) }
.all-clear { display: flex; align-items: center; gap: 0.4rem; color: var(--success) }
