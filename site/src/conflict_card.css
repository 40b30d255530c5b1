.conflict { display: grid; gap: 0.75rem }
.conflict :is(p, .sequence) { margin: 0 }
.sequence { display: flex; gap: 0.6rem }
.sequence :global(svg) { flex: none; align-self: center; color: var(--muted-foreground) }
.step { display: grid; flex: 1; align-content: start; gap: 0.3rem; padding: 0.8rem; border-radius: var(--radius); background: var(--muted); overflow-wrap: anywhere }
.step.broken { background: color-mix(in oklab, var(--destructive) 9%, transparent) }

@media (width < 40rem) {
  .sequence { flex-direction: column }
  .sequence :global(svg) { rotate: 90deg }
}
