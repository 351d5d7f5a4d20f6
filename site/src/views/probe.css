#probe {
  min-height: 9.75rem;
  padding-top: 0.75rem;
  border-top: 1px solid var(--border);
  font-size: 0.82rem;
}

.question, label { display: flex; flex-wrap: wrap; align-items: center; gap: 0.4rem }
.question, label { font-size: 0.9rem; font-weight: 400 }
input { width: 9.25rem; color: var(--typed) }
strong { font-size: 1.1rem }
p { margin: 0.25rem 0 0; color: var(--muted-foreground) }
ol { margin: 0.2rem 0 0; padding: 0 }

li {
  display: grid;
  grid-template-columns: 9rem 1fr 4.25rem;
  align-items: center;
  gap: 0.5rem;
  margin: 0;
}

li > :last-child { text-align: end }
.pull { display: block; height: 0.6rem; border-radius: 2px; background: var(--forward) }
.pull.loss { background: var(--loss) }
