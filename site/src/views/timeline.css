.timeline { display: grid }
.day { display: grid; grid-template-columns: 5.6rem minmax(0, 1fr); padding-block: 0.5rem; border-top: 1px solid var(--border) }
h3 { padding-top: 0.55rem; font: 700 1.1rem/1.2 var(--font-heading) }
h3 small { display: block; color: var(--muted-foreground); font: 400 0.75rem/1.6 var(--font-sans) }

/* These are extra/sortable's rows. One that's alone in its day has nowhere to go. */
.day :global(li) { align-items: start; gap: 0.1rem; padding-inline: 0; border-color: transparent; background: var(--card) }
.day :global(li:only-child > button) { visibility: hidden }
.day :global(ul) { gap: 0 }

.entry {
  display: grid;
  flex: 1;
  grid-template-columns: auto minmax(0, 1fr) auto;
  align-items: start;
  gap: 0.5rem 0.7rem;
  scroll-margin: 4rem;
}

.entry-words { padding-top: 0.3rem }

@media (max-width: 40rem) {
  .day { grid-template-columns: minmax(0, 1fr) }
  h3 small { display: inline }
}
