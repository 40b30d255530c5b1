/* This isn't an alert, whose color would run into the badges. */
.under-way { padding: 0.75rem 1rem; border: 1px solid var(--border); border-inline-start: 4px solid var(--warning); border-radius: var(--radius); background: var(--card) }
.under-way p { margin: 0 }
.under-way ul { display: grid; gap: 0.6rem; margin: 0.4rem 0 0; padding: 0; list-style: none }
.under-way li { gap: 0.15rem 0.6rem; max-width: none; margin: 0 }
.under-way a { overflow-wrap: anywhere }
@media (width < 40rem) { .under-way a { width: 100% } }
