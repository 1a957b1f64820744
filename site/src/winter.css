.heading { display: flex; align-items: center; justify-content: space-between; gap: 0.5rem }
.favors { font-weight: 700; white-space: nowrap }

.days { display: grid; justify-items: end; color: var(--faded-ink); line-height: 1.1 }
.days > span { display: flex; gap: 2px; color: #c47f00; font-size: 1.1rem }
.spent { color: var(--rule) }

.diary header { display: flex; align-items: center; justify-content: space-between }
.diary ol { margin: 0; padding-left: 1.3rem; color: var(--faded-ink) }
