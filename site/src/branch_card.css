.shares { display: grid; gap: 0.25rem; margin: 0; padding: 0; list-style: none }
.shares li { display: grid; grid-template-columns: 1fr auto; gap: 0.1rem 0.5rem; padding: 0.35rem 0.5rem; border-radius: 6px }
.shares .chosen { background: #f6ead0 }
.shares small { grid-column: 1 / -1; color: var(--faded-ink) }

.bar { grid-column: 1 / -1; height: 7px; border-radius: 4px; background: #0000000f; overflow: hidden }
.bar span { display: block; height: 100%; border-radius: 4px }

.left-over { color: var(--faded-ink); font-size: 0.85rem }
