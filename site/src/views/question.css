.question { display: grid; grid-column: 1 / -1; gap: 0.3rem; padding: 0.8rem 1rem; border-radius: 0.8rem }
.open { background: var(--warning-soft) }
.answered { justify-items: start; background: var(--secondary) }
.question > p:first-child { display: flex; gap: 0.4rem }
.question :global(svg) { flex: none; margin-top: 0.2rem }
.open > p:first-child { color: var(--warning) }
.row { --gap: 0.4rem; margin-top: 0.3rem }
.guess { border-color: transparent; background: var(--primary); color: var(--primary-foreground) }
.question-count button { border-color: transparent; background: var(--warning-soft); color: var(--warning) }
