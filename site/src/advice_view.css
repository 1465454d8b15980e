h2 { margin: 0; font-size: 1.1rem }
ul { display: grid; gap: 0.75rem; margin: 0; padding: 0; list-style: none }
li { margin: 0; overflow-wrap: anywhere }
.tallies li { display: flex; align-items: center; gap: 0.5rem; color: var(--tone) }
.tallies strong { margin-inline-start: auto; font-size: 1.35rem; line-height: 1 }
.tips li { display: grid }
