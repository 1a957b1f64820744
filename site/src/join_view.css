.pieces { display: flex; flex-wrap: wrap; align-items: start; row-gap: 0.4rem; margin: 0; padding: 0; list-style: none; text-align: center }

.piece { flex: 1; display: grid; padding-top: 0.2rem; border-top: 14px solid; line-height: 1.2 }
.piece b { font-family: var(--font-heading) }
.piece small { color: var(--faded-ink); font-style: italic }

.join { margin-top: -3px; padding: 0 0.35rem; border: 1px solid #8c7a56; border-radius: 3px; background: #f8efd4; font-size: 0.75rem; line-height: 18px }

.bridge { display: flex; flex-direction: row; align-items: center; gap: 0.6rem }
.bridge select { flex: 1 }

#about-keeping { margin-top: -0.5rem; color: var(--faded-ink) }
