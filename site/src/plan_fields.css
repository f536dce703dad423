.pair { display: grid; grid-template-columns: 1fr 1fr; gap: 0.75rem; align-items: start }

.stretch {
  display: grid;
  grid-template-columns: minmax(0, 1fr) repeat(3, 5.5rem) auto;
  gap: 0.75rem;
  align-items: start;
  padding: 0.75rem;
  border-inline-start: 6px solid var(--chart-1);
  border-radius: var(--radius);
  background: var(--muted);
}
.buttons { display: flex; margin-top: 1.6rem }

@media (width < 72rem) {
  .stretch { grid-template-columns: repeat(3, minmax(0, 1fr)) auto }
  .to { grid-column: 1 / -1 }
}
