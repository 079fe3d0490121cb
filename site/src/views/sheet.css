.sheet { background: var(--card); print-color-adjust: exact }
.sheet > * + * { margin-top: 1.4rem }
section { break-inside: avoid }
section > :global(* + *) { margin-top: 0.6rem }
.appendix { break-inside: auto }

header {
  display: flex;
  align-items: center;
  gap: 4%;
  padding: 1.3rem 4%;
  border-radius: 0.9rem;
  background: var(--night);
  color: #f4efff;
  overflow-wrap: anywhere;
}

header :global(.gem-picture) { flex: none; width: min(7rem, 24%) }
.eyebrow { color: #ffd98a; font-size: 0.75rem; letter-spacing: 0.14em; text-transform: uppercase }
h2 { font-size: clamp(1.6rem, 5vw, 2.6rem) }
h3 { padding-bottom: 0.3rem; border-bottom: 1px solid var(--border); font: 700 1.25rem var(--font-heading); break-after: avoid }

.verdict {
  display: flex;
  align-items: center;
  gap: 0.6rem;
  padding: 0.7rem 1rem;
  border-radius: 0.7rem;
  background: var(--success-soft);
  color: var(--success);
  font-size: 1.05rem;
  font-weight: 600;
}

[data-verdict=unanswered] { background: var(--warning-soft); color: var(--warning) }
[data-verdict=unaccounted] { background: var(--destructive-soft); color: var(--destructive) }

.results { display: grid; grid-template-columns: repeat(3, 1fr); gap: 0.5rem; text-align: center }
.results dd { margin: 0; color: var(--muted-foreground); font-size: 0.9rem }
.results dt + dd { color: var(--foreground); font: 700 clamp(1.4rem, 5vw, 2.3rem) / 1.2 var(--font-heading) }
.small-print { color: var(--muted-foreground); font-size: 0.8rem }
.doubts { overflow-wrap: anywhere }

@media screen {
  .sheet { padding: min(1.75rem, 3.5vw); border: 1px solid var(--border); border-radius: 1.1rem }
  .appendix :global(.ledger) { max-height: 60rem }
}
