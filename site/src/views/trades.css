p { margin: 0 }
.count { font-weight: 600 }
ol { columns: 23rem; margin: 0; padding: 0; list-style-position: inside }
ol:empty { display: none }
li { margin: 0; padding-block: 0.2rem; break-inside: avoid }
li::marker { color: var(--muted-foreground) }
li span { font-size: 0.78rem; white-space: nowrap }
