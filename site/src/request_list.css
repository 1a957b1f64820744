.requests, ul { display: grid; gap: 0.25rem; margin: 0; padding: 0; list-style: none }
li { display: flex; align-items: center; gap: 0.4rem; padding: 0.1rem 0.6rem 0.1rem 0.3rem; border-radius: 6px; background: var(--health-fill); color: var(--health-ink) }

.asked, .outcome { display: grid; line-height: 1.2 }
.asked b { font-family: var(--font-heading) }
.outcome { margin-left: auto; text-align: end }
