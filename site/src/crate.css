.crate { display: grid; grid-template-columns: repeat(auto-fill, minmax(10.5em, 1fr)); gap: 0.35rem; margin: 0; padding: 0.55rem; border: 3px solid #b08a55; border-radius: 6px; background: repeating-linear-gradient(#dcbd8a 0 2.2rem, #c9a772 0 2.35rem); list-style: none }
.crate:empty { display: none }

.crate li { display: flex; align-items: center; gap: 0.25rem; padding: 0.1rem 0.3rem; border-radius: 3px; background: var(--leaf-paper); box-shadow: 0 1px 2px #5d4a2f70 }
.crate b { font-family: var(--font-heading) }
.count { color: var(--faded-ink); white-space: nowrap }

.crate .first { grid-column: 1 / -1; gap: 0.6rem; padding: 0.45rem 0.6rem; animation: land 0.5s ease-out }
.first :global(.apple) { width: 4rem; height: 4.15rem }
.crate .first h4 { color: var(--apple-red) }
.taste { font-family: var(--font-heading); font-style: italic; line-height: 1.25 }

@keyframes land { from { opacity: 0; translate: 0 -0.6rem } }

.news { margin: 0; padding-left: 1.1rem; color: var(--faded-ink) }
.loss { color: var(--apple-red) }
