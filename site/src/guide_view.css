.guide { padding: 0; overflow: hidden; overflow-wrap: anywhere }
h3 { margin: 0; font-size: 1.05rem; line-height: 1.75rem }
p { margin: 0; font-size: 0.9rem }

.verdict {
  display: flex;
  align-items: center;
  gap: 0.6rem;
  margin: 0;
  padding: 0.9rem 1.25rem;
  font-size: 1.2rem;
  color: var(--tone);
  background: color-mix(in srgb, var(--tone) 11%, transparent);
}

.doubt { padding: 1rem 1.25rem 0 }
.steps { margin: 0; padding: 1.25rem; list-style: none }
.steps > li { position: relative; margin: 0; padding: 0 0 1.25rem 2.6rem }
.steps > li:last-child { padding-bottom: 0 }

/* This is the line that runs from one step's marker down to the next. */
.steps > li:not(:last-child)::before {
  content: "";
  position: absolute;
  inset: 2rem auto 0.25rem calc(0.875rem - 1px);
  border-left: 2px dashed var(--border);
}

.marker {
  position: absolute;
  left: 0;
  display: grid;
  place-items: center;
  width: 1.75rem;
  height: 1.75rem;
  border-radius: 50%;
  font-weight: 600;
  color: var(--background);
  background: var(--after-jigs);
}

.marker.last { background: var(--foreground) }
.needs { margin: 0.4rem 0 0; padding: 0; list-style: none }

.needs li {
  display: flex;
  align-items: center;
  justify-content: space-between;
  gap: 0.75rem;
  margin: 0;
  padding: 0.25rem 0;
}

.needs .badge { flex: none }
.choices { --gap: 0.5rem; margin-top: 0.4rem }
.gaps { display: grid; gap: 0.75rem; padding: 1.25rem; border-top: 1px solid var(--border) }
.gap { display: grid; gap: 0.15rem }
