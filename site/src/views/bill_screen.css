.bill {
  display: grid;
  grid-template-columns: repeat(auto-fit, minmax(min(27rem, 100%), 1fr));
  gap: 2rem 3rem;
  align-items: start;
  max-width: 72rem;
  margin: auto;
  padding: 1.8rem clamp(0.7rem, 3vw, 1.5rem);
}

section { display: grid; gap: 1.1rem; min-width: 0 }

.again {
  justify-self: start;
  height: 3rem;
  padding: 0 1.6rem;
  border: 0;
  border-radius: 2rem;
  font-size: 1rem;
  font-weight: 700;
  color: var(--ink);
  background: var(--brass);
}
