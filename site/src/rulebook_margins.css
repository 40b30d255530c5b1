.margin {
  position: sticky;
  top: calc(var(--look-bars) + 1.5rem);
  display: block;
  max-height: calc(100dvh - var(--look-bars) - 3rem);
  overflow-y: auto;
  overflow-wrap: anywhere;
}
.margin h2 { margin-block: 0.6rem 1.4rem }

.section-index { grid-area: contents }
.section-index a { display: flex; gap: 0.5rem; padding-block: 0.3rem; color: inherit; text-decoration: none }
.section-index a span { flex: none; min-width: 2rem }
.section-index a:hover { color: var(--primary-text) }
.section-index a.repealed { color: var(--muted-foreground); text-decoration: line-through }

/* A line of dots, which are filled for the amendments that the text includes. */
.versions { grid-area: versions }
.versions button {
  position: relative;
  display: grid;
  justify-content: start;
  justify-items: start;
  gap: 0.15rem;
  width: calc(100% - 0.4rem);
  margin-inline-start: 0.4rem;
  padding: 0 0 1.1rem 1.1rem;
  border-inline-start: 2px dotted var(--input);
  border-radius: 0;
  color: var(--muted-foreground);
  text-align: start;
}
.versions button::before {
  content: "";
  position: absolute;
  top: 0;
  inset-inline-start: -7px;
  width: 12px;
  height: 12px;
  border: 2px solid var(--input);
  border-radius: 50%;
  background: var(--background);
}
.versions b { margin-top: -0.3rem; font-weight: 600 }
.versions button:hover b { text-decoration: underline }
.versions button.applied { border-inline-start: 2px solid var(--primary-text); color: var(--foreground) }
.versions button.applied::before { border-color: var(--primary-text); background: var(--primary-text) }
.versions button:last-child { border-color: transparent }

@media (width < 72rem) { .section-index { display: none } }
@media (width < 52rem) { .margin { position: static; max-height: none } }
@media print { .margin { display: none } }
