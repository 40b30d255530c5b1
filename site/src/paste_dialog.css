p { margin: 0 }

/* A whole rulebook's list scrolls by itself, so that the buttons stay near. */
ul { max-height: 9.5rem; margin: 0; padding: 0; overflow-y: auto; overflow-wrap: anywhere; list-style: none }
.found-sections { padding: 0.4rem 0.75rem; border: 1px solid var(--border); border-radius: var(--radius) }
.lookalikes { display: grid; gap: 0.25rem }
