.main { color: var(--primary-text) }
.other { --line-width: 2; color: var(--success) }
.limit { --line-width: 1.5; color: var(--muted-foreground); stroke-dasharray: 5 5 }
.questioned { --dot-fill: var(--card); color: var(--warning) }

.legend { display: flex; flex-wrap: wrap; justify-content: center; gap: 0.2rem 1.2rem; margin: 0; padding: 0; font-size: 0.85rem }
.legend li { display: flex; align-items: center; gap: 0.4rem; margin: 0 }
.legend li::before { content: ""; width: 1.2rem; border-top: 3px solid }
.legend li.limit::before { border-top: 2px dashed }
.legend li.questioned::before { width: 0.75rem; height: 0.75rem; border: 2px solid; border-radius: 50% }
