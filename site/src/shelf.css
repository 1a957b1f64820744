.shelf { container-type: inline-size; display: grid; gap: 0.1rem }

.tally { display: flex; flex-wrap: wrap; justify-content: space-between; color: var(--faded-ink); font-size: 0.9rem }
.tally small { font-size: inherit }
.tally b { color: var(--ink) }

ul { display: grid; grid-template-columns: repeat(12, minmax(0, 1fr)); margin: 0; padding: 0; list-style: none }

/* The plank runs behind the names. */
li {
  position: relative;
  display: grid;
  grid-template-rows: 2.6rem 1.25rem 1.2rem;
  place-items: center;
  background: linear-gradient(transparent 2.6rem, #dcbd8a 0 3.7rem, #b08a55 0 3.85rem, transparent 0);
}

li :global(.apple) { align-self: end; margin-bottom: -0.15rem; filter: brightness(0); opacity: 0.14; transition: filter 0.8s, opacity 0.8s }
.tasted :global(.apple) { filter: none; opacity: 1 }

.label { z-index: 1; font: 0.76rem var(--font-heading); letter-spacing: -0.01em }
li .wish { position: absolute; top: 0.2rem; right: 8%; font-size: 0.85rem }
.fed { align-self: end; padding: 0 0.4rem; border-radius: 1rem; background: var(--health-fill); color: var(--health-ink); font-size: 0.75rem; font-weight: 700; line-height: 1.05rem }

@container (max-width: 46rem) {
  .tally small { order: 1; width: 100%; text-align: center }
  ul { grid-template-columns: repeat(6, minmax(0, 1fr)) }
}

@container (max-width: 23rem) {
  ul { grid-template-columns: repeat(4, minmax(0, 1fr)) }
}

@container (max-width: 50rem) {
  .label { font-size: 0.72rem }
}
