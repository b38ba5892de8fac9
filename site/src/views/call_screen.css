/* Only the earpiece gives way, so the coin's button never moves while the player waits on it. The
   two have to fit the window together, or the page would jump as the focus went between them. */
.call {
  display: grid;
  grid-template:
    "picture header" auto
    "picture earpiece" minmax(10rem, 1fr)
    "picture footer" auto / 2fr 3fr;
  gap: 0.8rem 3.5rem;
  max-width: 70rem;
  height: 100dvh;
  margin: auto;
  padding: max(1.5rem, 50dvh - 23rem) 1.5rem;
}

.picture { grid-area: picture; align-self: center }

header { grid-area: header; display: flex; gap: 0.7rem; align-items: center }
hgroup { flex: 1; gap: 0 }
h1 { font-size: 1.8rem; font-weight: 400; color: var(--lamp) }
header p { margin: 0; color: var(--mist) }
header button { border: 1px solid var(--edge); color: var(--mist); background: none }

.earpiece {
  grid-area: earpiece;
  position: relative;
  overflow: hidden;
  border: 1px solid var(--edge);
  border-radius: 1rem;
  background: #0d142099;
}

footer { grid-area: footer; display: grid; grid-template-columns: 1fr 1.3fr; gap: 0.6rem; align-items: center }

.worth { display: flex; gap: 0.7rem; align-items: center; border-radius: 2rem; animation: glint 700ms ease-out }
.worth p { margin: 0; line-height: 1.2; color: var(--mist) }
.worth strong { display: block; font: 1.7rem var(--serif); color: var(--paper) }

.drop {
  gap: 0.8rem;
  height: 3.8rem;
  border: 0;
  border-radius: 2rem;
  font-size: 1.1rem;
  font-weight: 700;
  color: var(--ink);
  background: var(--brass);
  box-shadow: 0 3px 0 #8a6420;
  touch-action: manipulation;
}

.drop:active { translate: 0 2px; box-shadow: none }

@keyframes glint {
  from { background: #f4c76a80 }
}

@media (max-width: 46rem) {
  .call {
    --portrait: 2.6rem;
    grid-template: "header" auto "earpiece" minmax(10rem, 1fr) "footer" auto / minmax(0, 1fr);
    gap: 0.7rem;
    padding: 0.8rem;
  }

  .picture { display: none }
  h1, .worth strong { font-size: 1.3rem }
  footer { grid-template-columns: 1fr 1fr }
  .worth { gap: 0.4rem; font-size: 0.75rem }
  .drop { padding: 0 0.6rem; font-size: 0.95rem; white-space: normal }
}

/* On a phone held sideways, the earpiece needs the whole height. */
@media (max-height: 32rem) and (min-width: 34rem) {
  .call {
    grid-template: "earpiece header" 1fr "earpiece footer" auto / minmax(0, 1fr) 11rem;
    gap: 0.5rem 0.7rem;
    padding: 0.6rem;
  }

  .picture { display: none }
  header { --portrait: 2.2rem; flex-wrap: wrap; align-self: start; gap: 0.4rem }
  hgroup { flex-basis: 8rem }
  h1, .worth strong { font-size: 1.2rem }
  footer { grid-template-columns: 1fr }
  .worth { gap: 0.4rem; font-size: 0.75rem }
  .drop { height: 3rem; padding: 0 0.6rem; font-size: 0.95rem; white-space: normal }
}
