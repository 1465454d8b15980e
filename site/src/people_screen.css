/* On a phone the buttons go below, so that an address seldom has to be broken. */
li > div { flex: 1 1 18rem; overflow-wrap: anywhere }

/* A long name that wraps mustn't look like the address, nor its piled accents spill onto that. */
.name { font-weight: 600; overflow: hidden }
