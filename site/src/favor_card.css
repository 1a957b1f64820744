.help { display: grid; grid-template-columns: repeat(auto-fit, minmax(min(9.5rem, 100%), 1fr)); gap: 0.25rem 0.5rem }
.help h4 { grid-column: 1 / -1 }
.help div { display: grid; align-content: start; gap: 0.1rem; text-align: center }
.help small { color: var(--faded-ink) }
