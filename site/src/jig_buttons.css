.marks { --gap: 0.4rem; margin: 0 }
