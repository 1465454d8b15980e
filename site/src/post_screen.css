h1, article, .summary { overflow-wrap: anywhere }
.summary { margin: 0 0 1.25rem; font-size: 1.15rem }
.photo { align-self: start; max-width: 100%; max-height: 30rem; border-radius: var(--radius) }
.instructions h2 { font-size: 1.2rem }
.instructions p { font-size: 1rem; line-height: 1.6; white-space: pre-wrap }

/* The plan comes first on a phone, and goes on the right where there's room. */
@media (min-width: 56rem) {
  aside { order: 1 }
}
