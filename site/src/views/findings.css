h2 { margin: 0 0 0.5rem; font: clamp(1.5rem, 3.4vw, 2.1rem) / 1.15 var(--serif) }
em { color: var(--tint) }
p { margin: 0; color: var(--mist) }
.method { margin-top: 0.5rem; text-align: center; font-size: 0.8rem }

.ruled {
  margin: 1.1rem 0 0;
  padding-top: 0.7rem;
  border-top: 1px solid var(--edge);
  font: 0.75rem var(--typed);
  letter-spacing: 0.15em;
  text-transform: uppercase;
  color: var(--mist);
}

ul { display: grid; grid-template-columns: repeat(3, 1fr); gap: 0.5rem; margin: 0.6rem 0 0; padding: 0; list-style: none }
li { display: grid; justify-items: center; align-content: start; margin: 0; text-align: center }
li :is(h3, h4) { margin: 0.2rem 0 0; font: 700 1.15rem var(--serif); color: var(--tint) }
.counts li { margin: 0.6rem 0; padding: 1.2rem 0; border: 1px dashed var(--edge); border-radius: 0.6rem }
