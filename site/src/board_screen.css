.search { --ring: #fcd34d; display: grid; grid-template-columns: 1fr 1fr 12rem; gap: 0.75rem; margin-top: 0.75rem }
.search label { color: inherit; min-width: 0 }
.search :global(input) { min-height: 2.75rem; background: var(--card); color: var(--foreground) }
.listings { display: grid; gap: 0.75rem; padding: 0; list-style: none; scroll-margin-top: 5rem }

@media (width < 40rem) {
  .search { grid-template-columns: 1fr 1fr }
  .search > :last-child { grid-column: 1 / -1 }
}
