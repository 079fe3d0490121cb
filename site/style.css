@import "stet/look";

@palette { color: #6b46d9 }

:root {
  --radius: 10px;
  --font-size: 15px;
  --font-heading: "Iowan Old Style", "Palatino Linotype", Palatino, Georgia, "Liberation Serif", serif;
  --desk: color-mix(in srgb, var(--primary) 5%, var(--sidebar));
  --night: radial-gradient(120% 90% at 50% 0%, #3d2b7d, #1b1440 70%);
}

html, body { background: var(--desk) }
h1, h2, h3, p { margin: 0 }
h1, h2 { font-family: var(--font-heading); letter-spacing: 0 }
h2 { font-size: 1.4rem }

.masthead, main { max-width: 76rem; margin-inline: auto; padding: 1rem 1.5rem }
main { padding-block: 0 4rem }

.masthead {
  display: flex;
  flex-wrap: wrap;
  align-items: center;
  gap: 0.5rem 2.5rem;

  h1 { display: flex; align-items: center; gap: 0.6rem; font-size: 1.55rem }
  .gem-picture { width: 2.6rem; padding: 0.25rem; border-radius: 0.7rem; background: var(--night) }
  .tools { display: flex; margin-inline-start: auto }
}

.paper {
  display: grid;
  grid-template-columns: minmax(0, 1fr);
  gap: 1rem;
  padding: 1.4rem 1.5rem;
  border: 1px solid var(--border);
  border-radius: 1.1rem;
  background: var(--card);

  > header { display: flex; flex-wrap: wrap; align-items: center; justify-content: space-between; gap: 0.5rem }
}

/* The pupil's own words. */
.jotting {
  color: var(--primary-text);
  font: italic 1.05rem/1.4 var(--font-heading);
  overflow-wrap: anywhere;
  white-space: pre-line;
}

dialog.editor { width: min(34rem, 100vw - 1.5rem); max-width: none }

.sparkle { fill: #ffd98a }

@media screen and (max-width: 40rem) {
  .masthead, main { padding-inline: 0.75rem }
  .masthead { column-gap: 0 }
  .masthead h1 { gap: 0.4rem; font-size: 1.15rem }
  .masthead .gem-picture { width: 2rem }
  .paper { padding: 1rem }
}

@media print {
  :root { --desk: white; --font-size: 13px; --chart-height: 11rem }
  .masthead { display: none }
  main { padding: 0 }
}
