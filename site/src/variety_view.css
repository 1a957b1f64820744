.name { font: 700 1.08rem var(--font-heading) }
.family { color: var(--faded-ink); font-family: var(--font-heading); font-style: italic }
.traits { font-size: 0.88rem }
