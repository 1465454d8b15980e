.toned { display: flex; flex: none; color: var(--tone) }
.entry { flex: 1; min-width: 0; overflow-wrap: anywhere }
.entry a { font: 600 1.1rem var(--font-heading); color: inherit }
