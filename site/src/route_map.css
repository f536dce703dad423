.route { list-style: none; margin: 0; padding: 0 }
.route > li { position: relative; margin: 0; padding-inline-start: 2.5rem }

/* The road to the next town, with its dashed center line. */
.route > li:not(:last-child)::before {
  --road: color-mix(in srgb, var(--input) 55%, var(--background));
  content: "";
  position: absolute;
  inset-block: 0.75rem -1.5rem;
  inset-inline-start: 5px;
  width: 14px;
  background:
    repeating-linear-gradient(var(--background) 0 8px, transparent 8px 16px) center / 2px 100% no-repeat,
    var(--road);
}
.route > li.own::before { --road: var(--chart-1) }

/* The town. */
.route > li::after {
  content: "";
  position: absolute;
  top: 2px;
  inset-inline-start: 0;
  box-sizing: border-box;
  width: 24px;
  height: 24px;
  border: 5px solid var(--input);
  border-radius: 50%;
  background: var(--background);
}
.route > li.own-stop::after { border-color: var(--chart-1) }

small { color: var(--muted-foreground) }
small.danger { color: var(--destructive); font-weight: 600 }

.town { display: flex; flex-wrap: wrap; align-items: baseline; gap: 0 0.75rem }
.town strong { font-size: 1.2rem }

.stretch {
  display: flex;
  flex-wrap: wrap;
  align-items: center;
  gap: 0.25rem 1rem;
  margin-block: 0.5rem 0.75rem;
  padding: 0.75rem 1rem;
  border-radius: var(--radius);
  background: var(--muted);
}
.own .stretch { background: var(--selected) }
.sum { margin-inline-start: auto; text-align: end; font-variant-numeric: tabular-nums }
.fare strong { font-size: 1.1rem }

.seats { display: flex; flex-wrap: wrap; align-items: center; gap: 0.25rem; margin-bottom: 0.25rem }
.free { margin-inline-start: 0.25rem }
.seat {
  display: grid;
  place-items: center;
  width: 1.6rem;
  height: 1.6rem;
  border: 1.5px solid var(--input);
  border-radius: 0.6rem 0.6rem 0.3rem 0.3rem;
  background: var(--background);
}
.seat.driver { border: 0; background: var(--foreground); color: var(--background) }
.seat.taken { border: 0; background: var(--primary); color: var(--primary-foreground) }
.seat.wanted { border: 1.5px dashed var(--primary-text); color: var(--primary-text) }

@media (width < 30rem) {
  .sum { width: 100%; text-align: start }
}
