.instruction { display: grid; flex: 1; gap: 0.75rem; min-width: 0 }
header { display: flex; align-items: start; gap: 0.6rem }
.position {
  flex: none;
  min-width: 1.5rem;
  padding-inline: 0.3rem;
  border-radius: 1rem;
  background: var(--muted);
  font: 600 0.8rem/1.5rem var(--font-sans);
  text-align: center;
}
.sentence { flex: 1; max-width: none; margin: 0; font-weight: 600; line-height: 1.5rem; white-space: pre-wrap; overflow-wrap: anywhere }
.mismatch, .cause { margin: 0 }
.faulty { border-color: var(--destructive) }
