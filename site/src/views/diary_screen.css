.diary-screen {
  display: grid;
  grid-template-columns: minmax(0, 1.3fr) minmax(0, 1fr);
  align-items: start;
  gap: 1.25rem;
}

.welcome {
  grid-template-columns: 1fr 10rem;
  align-items: center;
  gap: 1.5rem;
}

.welcome h2 { font-size: 1.9rem; line-height: 1.15 }
.welcome :global(.gem-picture) { padding: 1.2rem; border-radius: 50%; background: var(--night) }

.bench {
  position: sticky;
  top: 1rem;
  display: grid;
  gap: 0.9rem;
  max-height: calc(100dvh - 2rem);
  overflow-y: auto;
  padding: 1.4rem 1.5rem;
  border-radius: 1.1rem;
  background: var(--night);
  color: #f4efff;
}

.moment { min-height: 3em; margin-block: -0.6rem; color: #cfc5f2 }

@media (max-width: 56rem) {
  .diary-screen { grid-template-columns: minmax(0, 1fr) }

  /* In one column, the bench comes between the buttons and the long list of days. */
  .diary-screen > .stack { display: contents }
  .bench { position: static; max-height: none }
  .days { order: 1 }
}

@media (max-width: 40rem) {
  .welcome { grid-template-columns: 1fr; gap: 1rem }
  .welcome :global(.gem-picture) { order: -1; width: 7rem }
  .bench { padding: 1rem }
}
