.ribbons { display: grid; gap: 0.2rem; margin: 0; padding: 0; list-style: none; color: var(--faded-ink) }
.ribbons li { display: flex; align-items: center; gap: 0.5rem }
.ribbons :global(svg) { width: 1.5rem; height: 1.5rem; color: #b5a784 }
.ribbons b { margin-left: auto; white-space: nowrap }

.ribbon-wishes { --ribbon: #c9463a }
.ribbon-tasting { --ribbon: #3f68b8 }
.ribbon-together { --ribbon: #c98f00 }
.ribbon-requests { --ribbon: #3f8b45 }
.won { color: var(--ink) }
.ribbons .won :global(svg) { color: var(--ribbon); fill: color-mix(in srgb, var(--ribbon) 45%, white) }

.last-word { display: grid; gap: 0.5rem; padding: 0.8rem; border: 3px double #c98f00; border-radius: 8px; background: #fff3cf }
.last-word h3 { color: var(--apple-red); font-size: 1.45rem; font-style: italic; font-weight: 400 }
