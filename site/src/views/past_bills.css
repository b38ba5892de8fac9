h2 { font: 1.7rem var(--serif) }
.past-bills { display: grid; grid-template-columns: minmax(0, 1fr); gap: 0.8rem }
.no-bills { margin: 0; padding: 1.2rem; border: 1px dashed var(--edge); border-radius: 0.6rem; color: var(--mist) }

.calls { --row-background: transparent; border: 0; border-radius: 0; background: none }

.calls :global(:is(th, td)) {
  height: auto;
  padding: 0.55rem 0.3rem;
  white-space: normal;
  color: var(--paper);
  background: none;
}

.calls :global(tr) { border-color: var(--edge) }
.calls :global(tbody tr:hover) { background: #f4c76a1a }
.calls button { font: 1.05rem var(--serif); text-align: start; text-decoration: underline; white-space: normal; color: var(--lamp) }
.calls small { display: block; font-style: italic; color: var(--mist) }

.opened { width: min(34rem, 100vw - 0.5rem); max-width: none; padding: clamp(0.3rem, 2vw, 1.5rem) }
.opened:has(:global(.receipt)) { width: min(68rem, 100vw - 0.5rem) }

.sheets {
  display: grid;
  grid-template-columns: repeat(auto-fit, minmax(min(27rem, 100%), 1fr));
  gap: 1.5rem 2.5rem;
  align-items: start;
}

.sheets > div { padding: 0.5rem }
.bar { display: flex; gap: 0.5rem; align-items: center; justify-content: space-between; margin-bottom: 0.6rem }
.bar p { margin: 0 0.5rem }

figure, figcaption { margin: 0 }

figcaption, .calls :global(th), .bar p {
  font: 0.75rem var(--typed);
  letter-spacing: 0.1em;
  text-transform: uppercase;
  color: var(--mist);
}
