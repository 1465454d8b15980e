h1, article { overflow-wrap: anywhere }
.summary { font-size: 1.15rem }
.instructions { max-width: 65ch; white-space: pre-wrap; line-height: 1.65 }
