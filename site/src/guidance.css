.welcome { display: grid; gap: 0.5rem }
.welcome p:first-child { font: 1.15rem/1.3 var(--font-heading) }
.welcome b { color: var(--apple-red) }

.key { display: grid; gap: 0.4rem; color: var(--faded-ink); font-size: 0.88rem }
.key span { padding: 0.05rem 0.45rem; border: 1px solid; border-radius: 1rem; background: var(--health-fill); color: var(--health-ink); font-weight: 700 }

#ask { padding-block: 0.25rem }
#ask span { display: grid; line-height: 1.05 }
#ask small { font-size: 0.78rem; font-weight: 400 }
#about-advice { order: 1; flex-basis: 100%; margin-block: -0.25rem -0.4rem; color: var(--faded-ink) }
