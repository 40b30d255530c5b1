.editor { display: grid; grid-template-columns: minmax(0, 2fr) minmax(0, 3fr); gap: 1.5rem }
.editor > .stack { align-content: start }
.editor textarea[rows="2"] { min-height: 3.5rem }
.pair { display: grid; grid-template-columns: 1fr 1fr; align-items: start; gap: 0.75rem }
.preview { padding: 1rem; border: 1px solid var(--border); border-radius: var(--radius); background: var(--background) }

@media (width < 44rem) { .editor { grid-template-columns: minmax(0, 1fr) } }
