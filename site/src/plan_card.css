.effects, .swayed { display: grid; gap: 0.25rem; margin: 0; padding: 0; list-style: none }
.effects li, .swayed li { display: flex; align-items: center; gap: 0.4rem; padding: 0.1rem 0.6rem 0.1rem 0.3rem; border-radius: 6px; background: var(--health-fill); color: var(--health-ink) }
.gauge { margin-left: auto; font-weight: 700; white-space: nowrap }
.slight { color: var(--faded-ink) }

/* However many effects there are, the buttons stay in view. */
.decide { position: sticky; bottom: -0.8rem; padding-block: 0.4rem; background: var(--leaf-paper) }
