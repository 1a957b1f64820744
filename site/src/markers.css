.sap path {
  fill: none;
  stroke: #ffd977;
  stroke-linecap: round;
  stroke-dasharray: 0 17;
  opacity: 0.85;
  animation: rise 1.3s linear 8;
}

@keyframes rise { to { stroke-dashoffset: -17 } }

.reach { fill: none; stroke: transparent; stroke-width: 26; cursor: pointer }

.marker { cursor: pointer; outline: none; font-family: var(--font-sans); font-weight: 700; text-anchor: middle; user-select: none }
.halo { fill: transparent; stroke: transparent; stroke-width: 3; transition: fill 0.15s }
.marker:hover .halo { fill: #ffffff90 }
.marker[aria-pressed="true"] .halo { fill: #ffe9a8b0; stroke: var(--apple-red) }
.marker:focus-visible .halo { stroke: var(--ink); stroke-dasharray: 6 4 }

.fork circle { fill: #4d3d2e; stroke: #f8efd4; stroke-width: 1.5 }
.fork text { fill: #ffe9a8; font-size: 14px }

.gauge rect { fill: var(--health-fill); stroke: var(--health-ink); stroke-width: 1.5 }
.gauge text { fill: var(--health-ink); font-size: 17px }
.gauge tspan { font-size: 13px; font-weight: 400 }

/* A tip that will wither is crossed out, behind its number. */
.withering { stroke: var(--ink); stroke-width: 8; stroke-linecap: round }
.withering + .gauge rect { stroke: var(--ink); stroke-width: 3 }

.ghost { fill: #ffffff60; stroke: var(--apple-red); stroke-width: 1.5; stroke-dasharray: 5 4 }
.bud { fill: none; stroke: #7d6a58; stroke-width: 2; stroke-dasharray: 3 5 }

/* With a twig in hand, the tips that aren't offered step back. */
:global(.picture):has(.offer) .marker > .gauge { --health-fill: #eceeef; --health-ink: #74797d }

.offer rect { stroke-width: 2.5; stroke-dasharray: 5 3 }
.offer { animation: beckon 1.4s ease-in-out infinite alternate }

@keyframes beckon { to { scale: 1.12 } }

/* On a phone there's room for one large number, and its color says whether that's enough. */
@media (max-width: 36rem) {
  .gauge, .fork { scale: 1.6 }
  .gauge rect { x: -15px; width: 30px }
  .gauge tspan { display: none }
  .withering { scale: 1.25; stroke-width: 11 }
}
