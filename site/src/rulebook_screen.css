.reader {
  display: grid;
  grid-template: "contents toolbar versions" auto "contents paper versions" 1fr / 15rem minmax(0, 48rem) 15rem;
  justify-content: center;
  align-items: start;
  gap: 1rem 2rem;
  padding: 1.5rem;
}

.toolbar { grid-area: toolbar }
.toolbar > input { flex: 1 1 10rem; width: auto }
.day-picker { display: flex; align-items: center; gap: 0.375rem }
.day-picker label { margin-inline-end: 0.25rem; white-space: nowrap }
.day-picker input { width: auto; min-width: 0 }
.day-picker button { flex: none }

.paper {
  grid-area: paper;
  padding: clamp(1rem, 3.5vw, 3rem);
  border: 1px solid var(--border);
  border-radius: var(--radius);
  background: var(--card);
}

.masthead { display: grid; justify-items: center; gap: 0.4rem; padding-bottom: 1.5rem; border-bottom: 3px double var(--border); text-align: center }
.masthead > * { margin: 0 }
.masthead h1 { font-size: 2.1rem }
.as-of { font: italic 1.15rem var(--font-law) }

/* The date stays in view, so that nobody mistakes which day they're reading. */
@media (width >= 52rem) {
  .toolbar { position: sticky; top: var(--look-bars); z-index: 1; margin-block: -0.75rem; padding-block: 0.75rem; background: var(--background) }
}

@media (width < 72rem) {
  .reader { grid-template: "toolbar versions" auto "paper versions" 1fr / minmax(0, 48rem) 14rem }
}

@media (width < 52rem) {
  .reader { grid-template: "toolbar" "paper" "versions" / minmax(0, 1fr); padding: 0.75rem }
  .day-picker { flex-wrap: wrap; width: 100% }
  .day-picker label { width: 100% }
  .day-picker input { flex: 1 }
}

@media print {
  .reader { display: block; padding: 0 }
  .toolbar { display: none }
  .paper { padding: 0; border: 0 }
}
