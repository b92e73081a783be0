@import "stet/look";

/* Blue ink on warm paper. Green is kept for points that have been earned back. */
@palette { color: #2f4b8f; gray: warm }

:root {
  --font-size: 15px;
  --font-heading: Charter, "Bitstream Charter", "Iowan Old Style", Georgia, serif;
}

.brand { font: 700 1.2rem var(--font-heading) }

/* Forms */
.short-form { max-width: 28rem }
.one-field { display: flex; flex-flow: row wrap; align-items: end; gap: 0.75rem; max-width: 32rem }
.one-field > div { flex: 1 1 10rem }
.one-field > .form-error { flex-basis: 100% }

/* Signing in */
.sign-in { width: 100%; max-width: 24rem; margin-inline: auto }
.signed-out { visibility: hidden }
.sign-in-again { width: 26rem; border: 0; background: none; box-shadow: none }
.sign-in-again[open] { display: grid; gap: 1rem }
.sign-in-again > .row { order: -1 }
.sign-in-again::backdrop { background: var(--background) }
fieldset[name=code] { display: contents }
