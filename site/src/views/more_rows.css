.more-rows {
  display: flex;
  align-items: center;
  justify-content: center;
  gap: 0.3rem;
  margin: 0;
  padding: 0.25rem;
  border-radius: 0 0 var(--radius) var(--radius);
  background: var(--muted);
  color: var(--primary-text);
  font-size: 0.82rem;
  font-weight: 600;
}
