.listing {
  position: relative;
  display: grid;
  grid-template: "time way quote" / 7.5rem minmax(0, 1fr) fit-content(35%);
  gap: 0.75rem 1.25rem;
  margin: 0;
  overflow-wrap: anywhere;
}
.listing:hover, .listing:focus-within { border-color: var(--ring) }

.time { grid-area: time; display: grid; align-content: start }
.time strong { font-size: 1.2rem }

.way { grid-area: way; display: grid; gap: 0.5rem }
h2 { margin: 0; font-size: 1.2rem }
h2 a { color: inherit; text-decoration: none }

/* The link covers the whole card. */
h2 a::after { content: ""; position: absolute; inset: 0 }

.stops { display: flex; flex-wrap: wrap; gap: 0.2rem 0.4rem; margin: 0; padding: 0; list-style: none; font-size: 0.85rem }
.stops li { display: flex; align-items: center; gap: 0.4rem; margin: 0; color: var(--muted-foreground) }
.stops li::before { content: ""; flex: none; width: 11px; height: 11px; border: 3px solid var(--input); border-radius: 50% }
.stops li:not(:last-child)::after { content: ""; width: 1.5rem; height: 3px; border-radius: 2px; background: var(--border) }
.stops .on { color: var(--foreground) }
.stops li.on::before { border-color: var(--chart-1) }
.stops li.ridden::after { background: var(--chart-1) }

.driver { display: flex; align-items: center; gap: 0.5rem }

.quote { grid-area: quote; display: grid; align-content: start; justify-items: end; gap: 0.2rem; text-align: end }
.own-towns { font-weight: 600 }
.quote strong { font-size: 1.5rem; line-height: 1.2; color: var(--primary-text); white-space: nowrap }

@media (width < 40rem) {
  .listing { grid-template: "way way" "time quote" / minmax(0, 1fr) fit-content(60%) }
}
