h1, article { overflow-wrap: anywhere }
.summary { font-size: 1.15rem }
.photo { align-self: start; max-width: 100%; max-height: 30rem; border-radius: var(--radius) }
.instructions { font-size: 1.05rem; max-width: 65ch; white-space: pre-wrap; line-height: 1.65 }

/* The plan comes first on a phone, and goes on the right where there's room. */
@media (min-width: 56rem) {
  aside { order: 1 }
}
