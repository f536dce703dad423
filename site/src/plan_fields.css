.pair { display: grid; grid-template-columns: 1fr 1fr; gap: 0.75rem; align-items: start }

.stretch {
  display: grid;
  grid-template-columns: minmax(0, 1fr) repeat(3, 6.5rem) auto;
  gap: 0.75rem;
  align-items: start;
  padding: 0.75rem;
  border-inline-start: 6px solid var(--chart-1);
  border-radius: var(--radius);
  background: var(--muted);
}
.buttons { display: flex; margin-top: 1.6rem }

@media (width < 72rem) {
  .stretch { grid-template-columns: repeat(3, minmax(0, 1fr)) auto }
  .to { grid-column: 1 / -1 }
}

/* Three fields to a row would cut off a cost on a phone, or just after the second card moves up. */
@media (width < 32rem), (56rem <= width < 60rem) {
  .stretch { grid-template-columns: repeat(2, minmax(0, 1fr)) }
  .buttons { justify-self: end }
}
