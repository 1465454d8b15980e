.filters input[type=search] { flex: 1 1 14rem; width: auto; max-width: 24rem }
.lanes { display: grid; gap: 1rem; align-items: start }
.prompt p { margin: 0; color: var(--muted-foreground) }

/* A title can be long. */
#bring-back button {
  max-width: 100%;
  height: auto;
  padding-block: 0.4rem;
  white-space: normal;
  overflow-wrap: anywhere;
}

@media (min-width: 52rem) {
  .lanes { grid-template-columns: repeat(3, minmax(0, 1fr)) }
}
