.lot { display: flex; align-items: center; gap: 0.5rem }
.lot input { width: 7.5rem; color: var(--typed); text-align: end }
p { margin: 0 }
