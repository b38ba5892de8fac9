.operator {
  position: absolute;
  inset: 50% 1rem auto;
  max-width: 27rem;
  margin: auto;
  padding: 1.1rem 1.3rem;
  border-top: 0.4rem solid var(--box-red);
  border-radius: 0.3rem;
  color: var(--ink);
  background: var(--paper);
  box-shadow: 0 0 0 100vmax #0d1420b3;
  translate: 0 -50%;
}

small { font: 700 0.75rem var(--typed); letter-spacing: 0.2em; text-transform: uppercase; color: var(--box-red) }
h2 { margin: 0.1rem 0 0.4rem; font: 700 1.5rem var(--serif) }
p { margin: 0; font-size: 1rem; line-height: 1.4 }

.guesses { display: grid; grid-template-columns: repeat(4, 1fr); gap: 0.4rem; margin-top: 0.8rem }
button { min-height: 2.6rem; padding: 0; border: 1px solid var(--faded-ink); color: var(--ink); background: #fffaf0 }
button:hover { background: var(--lamp) }
button:focus-visible { outline-color: var(--box-red) }
