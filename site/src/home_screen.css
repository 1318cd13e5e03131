.exercises {
  display: grid;
  grid-template-columns: repeat(auto-fill, minmax(min(26rem, 100%), 1fr));
  gap: 1rem;
  padding: 0;
  list-style: none;
}

.card { position: relative; display: flex; align-items: center; gap: 1rem; padding: 0.875rem }
.card:hover { border-color: var(--primary) }
.summary { display: grid; gap: 0.35rem; min-width: 0 }
.summary p { margin: 0 }

/* The title's link covers its whole card. */
h2 { font: 600 1.25rem var(--font-heading); overflow-wrap: anywhere }
h2 a { color: inherit; text-decoration: none }
h2 a::after { content: ""; position: absolute; inset: 0 }
.own { position: relative }

.swatch {
  --thumbnail-width: 100%;
  display: grid;
  flex: none;
  place-items: center;
  width: clamp(5rem, 12vw, 7.5rem);
  aspect-ratio: 13 / 11;
  border: 1px solid var(--border);
  border-radius: var(--radius);
  background:
    linear-gradient(var(--paper-grid) 1px, transparent 0) 0 -1px / 1rem 1rem,
    linear-gradient(90deg, var(--paper-grid) 1px, transparent 0) -1px 0 / 1rem 1rem var(--paper);
  color: var(--ink);
  font-size: 1.75rem;
}
