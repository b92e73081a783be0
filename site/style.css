@import "stet/look";

/* Blue ink on warm paper. Green is kept for points that have been earned back. */
@palette { color: #2f4b8f; gray: warm }

:root {
  --font-size: 15px;
  --font-heading: Charter, "Bitstream Charter", "Iowan Old Style", Georgia, serif;
}

/* A card is narrow enough to read already, and spaces what's in it. */
.card :is(p, form) { max-width: none; margin-block: 0 }

.brand { font: 700 1.2rem var(--font-heading) }
.count { margin-inline-start: 0.4em; padding: 0.1em 0.5em; border-radius: 1em; background: var(--primary); color: var(--primary-foreground); font-size: 0.8em }
.menu-note { display: block; max-width: 13rem; padding: 0 0.5rem 0.4rem; white-space: normal }
.back { display: flex; align-items: center; gap: 0.35rem; width: fit-content; color: var(--muted-foreground); text-decoration: none }
.back:hover { color: var(--foreground) }
.with-aside { display: grid; grid-template-columns: minmax(0, 1fr); gap: 1.5rem; align-items: start }
@media (min-width: 56rem) { .with-aside { grid-template-columns: minmax(0, 1fr) 21rem } }

/* Forms */
.short-form { max-width: 28rem }
.one-field { display: flex; flex-flow: row wrap; align-items: end; gap: 0.75rem; max-width: 32rem }
.one-field > button { align-self: end }
.one-field > div { flex: 1 1 10rem }
.one-field > .form-error { flex-basis: 100% }

/* A class */
.class-code { font: 700 2rem var(--font-mono, monospace); letter-spacing: 0.08em; color: var(--primary-text) }
.listed-name { display: flex; align-items: center; gap: 0.4rem }
.listed-name > :first-child { overflow: hidden; text-overflow: ellipsis }
.listed-name .badge { flex: none }
.student-buttons { display: flex; justify-content: end; gap: 0.25rem }
.student-buttons button { margin-inline: 0 }
.stranded form { padding-top: 1rem; border-top: 1px solid var(--border) }

/* A table's cell with a second, smaller line */
.two-lines { display: grid; line-height: 1.25 }
.two-lines small { color: var(--muted-foreground); font-weight: 400; overflow: hidden; text-overflow: ellipsis }

/* A correction */
.topic { font: italic 1.15rem var(--font-heading); overflow-wrap: anywhere }
.ruled {
  padding: 0 0.75rem 0 2.25rem;
  border: 1px solid var(--border);
  border-radius: var(--radius);
  line-height: 2rem;
  background:
    linear-gradient(to right, transparent 1.5rem, #e0606080 0 calc(1.5rem + 1px), transparent 0),
    linear-gradient(transparent calc(2rem - 1px), var(--selected) 0) 0 0 / 100% 2rem local var(--card);
}
textarea.ruled { min-height: 8rem; border-color: var(--input) }

/* Signing in */
.sign-in { width: 100%; max-width: 24rem; margin-inline: auto }
.signed-out { visibility: hidden }
.sign-in-again { width: 26rem; border: 0; background: none; box-shadow: none }
.sign-in-again[open] { display: grid; gap: 1rem }
.sign-in-again > .row { order: -1 }
.sign-in-again::backdrop { background: var(--background) }
fieldset[name=code] { display: contents }
