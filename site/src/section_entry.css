section { display: grid; gap: 0.5rem; padding-top: 2rem; scroll-margin-top: calc(var(--look-bars) + 3rem); break-inside: avoid }
section > * { margin: 0 }
h2 { margin: 0; font: 700 1.25rem/1.3 var(--font-law); letter-spacing: 0; overflow-wrap: anywhere }
.section-number { margin-inline-end: 0.4em; color: var(--primary-text) }
.repealed :is(h2, .section-number, .law) { color: var(--muted-foreground) }
.repealed .law { font-style: italic }

.sources { display: flex; flex-wrap: wrap; gap: 0.1rem 0.5rem; margin: 0; padding: 0; list-style: none }
.sources li { margin: 0; color: var(--muted-foreground) }
.sources li:not(:last-child)::after { content: "→"; margin-inline-start: 0.5rem }
.sources, .next-change { font-size: 0.8rem }
.next-change.marked { flex-wrap: wrap }

header { display: flex; align-items: center; justify-content: space-between; gap: 0.5rem }
header a { flex: none; color: var(--muted-foreground) }
@media print { header a { display: none } }
