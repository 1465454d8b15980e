/* A lane is a strip of pegboard, with its cards hung on it. */
.lane {
  display: grid;
  grid-template-columns: minmax(0, 1fr);
  gap: 0.75rem;
  padding: 0.75rem;
  border-top: 4px solid var(--tone);
  border-radius: var(--radius);
  background:
    radial-gradient(color-mix(in srgb, var(--tone) 20%, transparent) 1.5px, transparent 2px)
      0 0 / 18px 18px,
    color-mix(in srgb, var(--tone) 8%, var(--background));
}

h2 {
  display: flex;
  align-items: center;
  gap: 0.5rem;
  margin: 0.1rem 0.25rem;
  font-size: 1.15rem;
  color: var(--tone);
  scroll-margin-top: 6rem;
}

.total {
  margin-inline-start: auto;
  padding: 0.1rem 0.6rem;
  border-radius: 1rem;
  font: 600 0.9rem var(--font-sans);
  color: var(--background);
  background: var(--tone);
}

.nothing {
  margin: 0;
  padding: 1.5rem 1rem;
  border-radius: var(--radius);
  text-align: center;
  color: var(--muted-foreground);
  background: var(--background);
}

.post-card {
  position: relative;
  display: grid;
  gap: 0.25rem;
  margin: 0;
  padding: 1rem;
  overflow: hidden;
  overflow-wrap: anywhere;
}

.cover {
  width: calc(100% + 2rem);
  max-width: none;
  margin: -1rem -1rem 0.5rem;
  aspect-ratio: 16 / 9;
  object-fit: cover;
}

.post-card:hover { border-color: var(--tone) }
.post-card > :is(p, small) { margin: 0 }
.post-card p { font-size: 0.9rem }
h3 { margin: 0; font: 600 1.1rem / 1.3 var(--font-heading) }
h3 a { color: inherit; text-decoration: none }

/* The title's link covers the whole card. */
h3 a::after { content: ""; position: absolute; inset: 0 }

.detail { margin: 0.5rem 0 0; padding-top: 0.6rem; border-top: 1px dashed var(--border) }
.caption { display: block; margin-bottom: 0.3rem; font-weight: 600; color: var(--tone) }
ol, ul { margin: 0; font-size: 0.875rem }
ol { padding-inline-start: 1.3rem }
ol li::marker { font-weight: 600; color: var(--tone) }
li { margin: 0 }
ul { display: flex; flex-wrap: wrap; gap: 0.3rem; padding: 0; list-style: none }
ul li { padding: 0.1rem 0.5rem; border-radius: 0.35rem; background: var(--muted) }
.pages { justify-content: center; border-radius: var(--radius); background: var(--card) }
