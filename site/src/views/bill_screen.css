.bill {
  display: grid;
  grid-template-columns: repeat(auto-fit, minmax(min(27rem, 100%), 1fr));
  gap: 2rem 3rem;
  align-items: start;
  max-width: 72rem;
  margin: auto;
  padding: 1.8rem clamp(0.7rem, 3vw, 1.5rem);
}
