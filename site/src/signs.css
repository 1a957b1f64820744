path { stroke: var(--apple-red); stroke-linecap: round }
rect { fill: var(--apple-red) }
text { fill: #fff; font: 700 17px var(--font-sans); text-anchor: middle }
