.size { display: flex; align-items: center; gap: 0.5rem }
.size input { width: 7.5rem; color: var(--typed); text-align: end }
