h2 { margin: 0; font-size: 1.1rem }
p, ul { margin: 0 }
li { flex-wrap: wrap }
li > div { flex: 1 1 12rem; min-width: 0; overflow-wrap: anywhere }

/* A plan links here, and the header would cover the heading. */
#turned-down { scroll-margin-top: calc(var(--look-bars) + 1rem) }
