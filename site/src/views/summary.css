.total { margin: 0; font-size: 2.3rem; font-weight: 650; line-height: 1.1; overflow-wrap: anywhere }
.held { padding-top: 0.75rem; border-top: 1px solid var(--border) }
.held .muted { margin: 0; font-size: 0.82rem }
.held-total { margin: 0; font-size: 1.6rem; font-weight: 650; overflow-wrap: anywhere }
.starred { margin: 0; color: var(--muted-foreground); font-size: 0.85rem }
label { margin-top: 0.5rem }
input { width: 100% }
dl { display: block; margin: 0 }
dl > div { display: flex; justify-content: space-between; gap: 1rem; padding-block: 0.3rem }
dt { color: var(--muted-foreground); font-weight: 400 }
dd { margin: 0 }
.net { border-top: 1px solid var(--input); font-weight: 600 }
.net dt { color: inherit; font-weight: inherit }
