.shelf {
  display: grid;
  grid-template-columns: repeat(auto-fit, minmax(30%, 1fr));
  row-gap: 0.2rem;
  margin: 0;
  padding: 0;
  list-style: none;
  text-align: center;
}

svg { display: block; height: 8rem; max-width: 100%; margin-inline: auto }
li:only-child svg { height: 11rem }
p { padding-top: 0.35rem; border-top: 5px solid #b98a5e; font-size: 0.85rem }
span { white-space: nowrap }
small { display: block; color: #cfc5f2 }

rect { transition: y 0.3s, height 0.3s, fill 0.3s }
.glass { fill: #ffffff12; stroke: #d9d0ffb0; stroke-width: 2; stroke-linejoin: round }
.shine { stroke: #ffffff60; stroke-width: 3; stroke-linecap: round }
.liquid { fill: #4cc3f090 }
.liquid.hot { fill: #ff9d6ea8 }
.powder { fill: #ece8f7 }
.crust { fill: #a6ecd0 }
.puddle { fill: #ff8fa8 }
.thread { stroke: #ffffffb0 }
.pencil { fill: #ffc85c }
svg :global(.gem) { filter: drop-shadow(0 0 12px #d9c9ff) }
.sticker { fill: #6b46d9 }
text { fill: white; font-size: 11px; font-weight: 700; text-anchor: middle }
