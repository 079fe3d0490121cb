.entry-screen { display: grid; grid-template-columns: 18rem minmax(0, 1fr); align-items: start; gap: 1.25rem }

@media (max-width: 70rem) {
  .entry-screen { grid-template-columns: minmax(0, 1fr) }
}

@media print {
  .entry-screen { display: block }
  .entry-screen .cover { display: none }
}
