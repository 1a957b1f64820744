svg { width: 100%; max-width: 26rem; height: auto; margin-inline: auto }
.kinship { stroke: #7d6a58; stroke-width: 10 }
rect { fill: var(--leaf-paper); stroke: #b08a55; stroke-width: 2 }
text { fill: var(--ink); font: 700 18px var(--font-heading); text-anchor: middle }
.hint { fill: var(--faded-ink); font: italic 16px var(--font-heading) }
