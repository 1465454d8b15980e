h2 { margin: 0; font-size: 1.1rem }
p { margin: 0; color: var(--muted-foreground) }
.gifts { display: grid; gap: 0.5rem; margin: 0; padding: 0; list-style: none }
.gifts li { display: flex; justify-content: space-between; gap: 0.75rem; margin: 0 }
