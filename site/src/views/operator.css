.operator {
  position: absolute;
  inset: 50% 1rem auto;
  max-width: 27rem;
  max-height: 100%;
  margin: auto;
  padding: 1.1rem 1.3rem;
  overflow-y: auto;
  border-top: 0.4rem solid var(--box-red);
  border-radius: 0.3rem;
  color: var(--ink);
  background: var(--paper);
  box-shadow: 0 0 0 100vmax #0d1420b3;
  translate: 0 -50%;
}

small { font: 700 0.75rem var(--typed); letter-spacing: 0.2em; text-transform: uppercase; color: var(--box-red) }
h2 { margin: 0.1rem 0 0.4rem; font: 700 1.5rem var(--serif) }
p { margin: 0; font-size: 1rem; line-height: 1.4 }

.guesses { display: grid; grid-template-columns: repeat(4, 1fr); gap: 0.4rem; margin-top: 0.8rem }
button { min-height: 2.6rem; padding: 0; border: 1px solid var(--faded-ink); color: var(--ink); background: #fffaf0 }
button:hover { background: var(--lamp) }
button:focus-visible { outline-color: var(--box-red) }

@media (max-height: 38rem) {
  .operator { inset-inline: 0.5rem; padding: 0.5rem 0.8rem }
  small { display: none }
  h2 { margin: 0; font-size: 1.15rem }
  p { font-size: 0.875rem; line-height: 1.25 }
  .guesses { margin-top: 0.4rem }
  button { min-height: 2rem }
}
