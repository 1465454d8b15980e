.welcome {
  display: grid;
  gap: 2.5rem;
  align-items: center;
  align-content: center;
  max-width: 62rem;
  min-height: 100dvh;
  margin-inline: auto;
  padding: 2rem 1.25rem;
}

@media (min-width: 52rem) {
  .welcome { grid-template-columns: minmax(0, 1fr) 24rem; gap: 4rem }
}

.pitch { display: grid; gap: 1.25rem; justify-items: start }

.logo {
  display: flex;
  padding: 0.7rem;
  border-radius: 0.8rem;
  font-size: 1.5rem;
  color: var(--primary-foreground);
  background: var(--primary);
}

h1 { margin: 0; font-size: clamp(2rem, 5vw, 3rem); line-height: 1.1 }
p { margin: 0; color: var(--muted-foreground) }
.lead { font-size: 1.15rem }
ul { display: grid; gap: 0.9rem; margin: 0; padding: 0; list-style: none }
li { display: grid; grid-template-columns: auto 1fr; gap: 0.75rem; margin: 0; color: var(--tone) }
