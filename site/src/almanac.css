.almanac { display: grid; grid-template-columns: minmax(0, 1fr) 26rem; gap: 1.25rem 2.5rem; max-width: 84rem; margin: 0.5rem auto }
h2 { margin-bottom: 0.3rem; font-size: 1.3rem; font-weight: 400 }
figure { display: grid; align-content: center; margin: 0 }

.lessons { display: grid; grid-template-columns: repeat(auto-fit, minmax(min(20rem, 100%), 1fr)); align-content: center; gap: 1.25rem 2rem }

.pomona { grid-column: 1 / -1 }
.pomona ul { display: grid; grid-template-columns: repeat(auto-fill, minmax(min(20rem, 100%), 1fr)); gap: 0.6rem; margin: 0; padding: 0; list-style: none }
.pomona li { display: flex; align-items: center; gap: 0.7rem; padding: 0.6rem 0.7rem; border-radius: 8px; background: var(--leaf-paper); box-shadow: 0 0 0 1px var(--rule) }
.pomona li > div { display: grid; line-height: 1.3 }
.pomona :global(.apple) { width: 4.2rem; height: 4.35rem }
.pomona small { color: var(--faded-ink) }
.taste { font-family: var(--font-heading); font-style: italic }

@media (max-width: 56rem) {
  .almanac { grid-template-columns: minmax(0, 1fr) }
}
