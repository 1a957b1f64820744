.basket { display: grid; gap: 0.35rem }

.twig { display: flex; align-items: center; justify-content: start; gap: 0.6rem; text-align: start }
.twig :global(.apple) { width: 3rem; height: 3.1rem }

button.twig { padding: 0.35rem 0.6rem; border: 1px solid var(--rule); border-radius: 8px; background: #fff; transition: border-color 0.15s, translate 0.15s }
button.twig:hover:enabled { border-color: var(--faded-ink); translate: -3px 0 }
button:disabled { opacity: 0.5 }

.about { display: grid; line-height: 1.25 }
.about small { color: var(--faded-ink); font-size: 0.8rem }
.about q { font-style: italic }
.kin { font-size: 0.88rem }

.cuttings { display: grid; grid-template-columns: repeat(auto-fill, minmax(4.3rem, 1fr)); gap: 0.2rem 0 }
.cuttings h4 { grid-column: 1 / -1 }
.cuttings button { display: grid; justify-items: center; gap: 0; padding: 0.15rem 0; border-radius: 8px; font: 0.78rem var(--font-heading) }
.cuttings button:hover:enabled { background: var(--paper) }
