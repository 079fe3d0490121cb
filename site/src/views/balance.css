.balance { display: grid; gap: 0.7rem; print-color-adjust: exact }

[data-part=bag] { --part: #cfc9de }
[data-part=jars] { --part: #4cb8e8 }
[data-part=crystals] { --part: #9a7cf2 }
[data-part=leftovers] { --part: #5fd3a5 }
[data-part=lost] { --part: #ff8fa8 }

.balance-bar { display: flex; height: 1rem; overflow: hidden; border-radius: 0.5rem }
.balance-bar span { background: var(--part); transition: width 0.3s }

dl { display: grid; grid-template-columns: repeat(3, 1fr); gap: 0.6rem; margin: 0 }
dl div { padding-inline-start: 0.55rem; border-inline-start: 4px solid var(--part, transparent) }
dt { color: inherit; font-size: 0.8rem; opacity: 0.8 }
dd { margin: 0; font-size: 1.1rem; font-weight: 600; font-variant-numeric: tabular-nums; white-space: nowrap }
div + div > dd::before { content: "+ "; font-weight: 400; opacity: 0.7 }
div.sum > dd::before { content: "= " }
