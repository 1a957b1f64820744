.welcome { display: grid; gap: 0.5rem }
.welcome p:first-child { font: 1.15rem/1.3 var(--font-heading) }
.welcome b { color: var(--apple-red) }

.key { display: grid; gap: 0.4rem; color: var(--faded-ink); font-size: 0.88rem }
.key span { padding: 0.05rem 0.45rem; border: 1px solid; border-radius: 1rem; background: var(--health-fill); color: var(--health-ink); font-weight: 700 }
