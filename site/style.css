@import "stet/look";

/* Indigo ink on warm paper, with the vermilion of an official seal. */
@palette { color: #27477a; gray: warm }

:root {
  --radius: 6px;
  --font-law: "Iowan Old Style", Charter, Georgia, "Liberation Serif", "Hiragino Mincho ProN", "Yu Mincho", serif;
  --font-heading: var(--font-law);
  --seal: #c43d24;
}

/* The words of the rules themselves, wherever they're quoted. */
.law { font: 1.06rem/1.65 var(--font-law); white-space: pre-wrap; overflow-wrap: anywhere }

.quoted { display: block; padding: 0.5rem 0.9rem; border-inline-start: 3px solid var(--border); border-radius: 0; color: inherit }
.quoted .law { margin: 0 }
ins.quoted { border-color: var(--success); background: color-mix(in oklab, var(--success) 8%, transparent); text-decoration: none }
del.quoted { border-color: var(--destructive); background: color-mix(in oklab, var(--destructive) 7%, transparent) }

/* A section is too short to need diff_view's count of changed paragraphs, or its shading of them. */
.redline { margin: -0.25rem -0.5rem; font: 1.06rem/1.65 var(--font-law); overflow-wrap: anywhere }
.redline > :first-child { display: none }
.redline :is(div, p) { margin-block: 0; background: none }

/* Each sortable row holds a card, and so needs no box of its own. */
ul.instructions { gap: 1rem }
ul.instructions:not(:has(.card)) { display: none }
ul.instructions > li { padding: 0; border: 0; background: none }

.opening { justify-content: center; padding: 0.6rem 1rem; background: color-mix(in oklab, var(--primary) 12%, transparent) }
.opening p, .alert p { max-width: none }
textarea.pasted { min-height: 10rem; max-height: 26dvh }
dialog.medium { width: 46rem; max-width: calc(100vw - 1.5rem) }
dialog.roomy { width: 62rem; max-width: calc(100vw - 1.5rem) }
main.reading-width { max-width: 54rem }
.card > header { margin: 0 }
.card.current { border-color: var(--success) }

.with-aside { display: grid; grid-template-columns: minmax(0, 1fr) 17rem; align-items: start; gap: 2.5rem }
@media (width < 56rem) { .with-aside { grid-template-columns: minmax(0, 1fr) } }

mark { background: color-mix(in oklab, gold 38%, transparent); color: inherit }
.checks { display: grid; gap: 0.15rem; padding-block: 0.4rem }
.record p { margin: 0.15rem 0; white-space: pre-wrap }

.eyebrow { color: var(--muted-foreground); font: 600 0.72rem var(--font-sans); letter-spacing: 0.07em; text-transform: uppercase }

.seal {
  display: inline-grid;
  place-items: center;
  width: 1.6em;
  height: 1.6em;
  border-radius: 0.2em;
  background: var(--seal);
  color: white;
  font: 700 1.1rem/1 var(--font-law);
}

.welcome {
  display: grid;
  grid-template-columns: repeat(auto-fit, minmax(min(20rem, 100%), 1fr));
  place-content: center;
  align-items: center;
  gap: 3rem;
  max-width: 58rem;
  min-height: 100dvh;
  margin-inline: auto;
  padding: 1.5rem;
}
.welcome .seal { font-size: 2.2rem }
.welcome h1 { margin-block: 1.25rem 0.75rem; font-size: 2.75rem; line-height: 1.1 }
.welcome hgroup p { font-size: 1.1rem }

.sign-in { width: 100%; max-width: 24rem; margin-inline: auto }
.signed-out { visibility: hidden }
.sign-in-again { width: 26rem; border: 0; background: none; box-shadow: none }
.sign-in-again[open] { display: grid; gap: 1rem }
.sign-in-again > .row { order: -1 }
.sign-in-again::backdrop { background: var(--background) }
fieldset[name=code] { display: contents }
