.entries { display: grid; gap: 0.75rem; margin: 0; padding: 0; list-style: none }
.entries li { display: flex; align-items: center; gap: 1rem; margin: 0; padding: 1rem }
.entries li > * { margin: 0 }
.toned { display: flex; flex: none; color: var(--tone) }
.entry { display: grid; flex: 1; gap: 0.2rem; min-width: 0; overflow-wrap: anywhere }
.entry a { font: 600 1.1rem var(--font-heading); color: inherit }
.entry p { margin: 0 }
