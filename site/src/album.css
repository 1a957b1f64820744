.blank { min-height: 60dvh }

.strip { display: flex; flex-wrap: wrap; align-items: start; gap: 0.3rem; padding: 3px }
.strip button { flex: 1 0 3.6rem; max-width: 6.4rem; display: grid; grid-template-columns: 100%; gap: 0; padding: 0; overflow: hidden; border-radius: 6px; background: var(--leaf-paper); box-shadow: 0 0 0 1px var(--rule); font: 0.85rem/1.4 var(--font-heading); text-align: center }
.strip button[aria-pressed="true"] { box-shadow: 0 0 0 3px var(--apple-red) }
.strip :global(.picture) { width: 100%; height: auto }
