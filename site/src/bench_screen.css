.bench { display: grid; grid-template-columns: minmax(0, 1fr); gap: 1rem; align-items: start }

@media (min-width: 52rem) {
  .bench { grid-template-columns: minmax(0, 1fr) 18rem }
  aside { grid-area: 1 / 2 / 3; position: sticky; top: calc(var(--look-bars) + 1rem) }
}

.racks { columns: 19rem; column-gap: 1rem }
.rack { display: block; break-inside: avoid; margin-bottom: 1rem; padding: 1rem 0.5rem 0.5rem }

.rack h2 {
  display: flex;
  align-items: center;
  gap: 0.5rem;
  margin: 0 0.6rem 0.5rem;
  font-size: 1.1rem;
}

.rack h2 :global(svg) { color: var(--primary-text) }

.tick {
  display: flex;
  align-items: flex-start;
  gap: 0.65rem;
  margin: 2px 0 0;
  padding: 0.45rem 0.6rem;
  border-radius: var(--radius);
  cursor: pointer;
  overflow-wrap: anywhere;
}

.tick:hover { background: var(--muted) }
.tick:has(:checked) { background: color-mix(in srgb, var(--primary) 9%, transparent) }
.tick .badge { flex: none; margin-inline-start: auto }
.tick small { display: block; color: var(--muted-foreground) }
