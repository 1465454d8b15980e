@import "stet/look";

/* The color is oiled cherry, and the build works out the rest from it. */
@palette { color: #b4530a; gray: warm }

.sign-in { width: 100%; max-width: 24rem; margin-inline: auto }
.signed-out { visibility: hidden }
.sign-in-again { width: 26rem; border: 0; background: none; box-shadow: none }
.sign-in-again[open] { display: grid; gap: 1rem }
.sign-in-again > .row { order: -1 }
.sign-in-again::backdrop { background: var(--background) }
fieldset[name=code] { display: contents }

:root { --font-heading: "Iowan Old Style", Charter, "Bitstream Charter", Georgia, serif }
.account-name { max-width: 10rem; overflow: hidden; text-overflow: ellipsis }
.post-form { width: 100%; max-width: 44rem; margin-inline: auto }
.post-form textarea { min-height: 11rem }
.beside-plan { display: grid; gap: 2rem; align-items: start }

@media (min-width: 56rem) {
  .beside-plan { grid-template-columns: minmax(0, 1fr) minmax(0, 28rem); gap: 3rem }
}

/* At these widths the look has the bar at the bottom, 3.5rem high, so messages go above it. */
@media (max-width: 48rem) {
  body:has(.shell) {
    --above-bar: calc(4rem + env(safe-area-inset-bottom, 0px));

    #notices { bottom: var(--above-bar) }

    /* Too many toasts would spill onto the bar. The padding leaves room for their shadows. */
    .toasts { --toasts-inset: auto 0.5rem var(--above-bar) auto; overflow-y: auto; padding: 0.5rem }
  }
}

/* A badge with a jig's title, which can be long. */
.jig-name { max-width: 50%; height: auto; white-space: normal; overflow-wrap: anywhere }

.picker { display: grid; gap: 0.35rem }

/* Each standing has one color, wherever it's shown. */
:root {
  --ready: light-dark(#22703a, #7fd198);
  --after-jigs: light-dark(#955a00, #f0b954);
  --out-of-reach: light-dark(#5c5f6b, #b0b4c2);
}

.standing-ready { --tone: var(--ready) }
.standing-after_jigs { --tone: var(--after-jigs) }
.standing-out_of_reach { --tone: var(--out-of-reach) }
