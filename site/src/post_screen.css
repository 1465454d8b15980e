h1, article { overflow-wrap: anywhere }
.summary { font-size: 1.15rem }
.instructions { max-width: 65ch; white-space: pre-wrap; line-height: 1.65 }

.post { display: grid; gap: 2rem; align-items: start }

@media (min-width: 56rem) {
  .post { grid-template-columns: minmax(0, 1fr) minmax(0, 28rem); gap: 3rem }
  aside { order: 1 }
}
