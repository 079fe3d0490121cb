.contest-screen {
  --chart-height: 11rem;
  display: grid;
  grid-template-columns: repeat(auto-fit, minmax(min(24rem, 100%), 1fr));
  align-items: start;
  gap: 1.25rem;
}

.explanation { display: block; margin: 0 }
dt { color: var(--primary-text); font: 700 1.15rem var(--font-heading) }
dd { margin: 0.25rem 0 0 }
dd + dt { margin-top: 1.2rem }
.curve { color: var(--primary-text) }
