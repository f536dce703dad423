.conversation { display: flex; flex-direction: column; gap: 1rem; height: 100%; overflow-wrap: anywhere }
h2 { flex: 1; margin: 0 }

.messages { display: flex; flex: 1; flex-direction: column; gap: 0.75rem; min-height: 0; overflow-y: auto }
.message { display: grid; justify-items: start; align-self: start; max-width: 85% }
.message p { margin: 0; padding: 0.5rem 0.85rem; border-radius: 1rem; background: var(--secondary) }
.mine { justify-items: end; align-self: end }
.mine p { background: var(--primary); color: var(--primary-foreground) }
