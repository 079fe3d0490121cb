.kinds { display: grid; grid-template-columns: repeat(auto-fill, minmax(8.6rem, 1fr)); gap: 0.45rem }

.kinds button {
  justify-content: start;
  height: auto;
  min-height: 3.1rem;
  padding: 0.4rem 0.55rem;
  line-height: 1.15;
  text-align: start;
  white-space: normal;
}

.kinds button:last-child { grid-column: 1 / -1; background: var(--selected) }
h2 { display: flex; align-items: center; gap: 0.6rem }
