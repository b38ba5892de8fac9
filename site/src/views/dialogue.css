.dialogue { display: grid; grid-template-rows: minmax(0, 1fr) 5rem; height: 100% }
.heard { position: relative }

.transcript {
  display: flex;
  flex-direction: column;
  justify-content: flex-end;
  gap: 0.6rem;
  height: 100%;
  padding: 1rem;
  overflow: hidden;
  mask-image: linear-gradient(#0002, #000 45%);
}

p {
  flex: none;
  max-width: 88%;
  margin: 0;
  padding: 0.55rem 0.95rem;
  font: clamp(1.05rem, 2vw, 1.25rem) / 1.3 var(--serif);
  animation: arrive 160ms ease-out;
}

.from-relative { align-self: start; border-radius: 1rem 1rem 1rem 0.2rem; color: var(--ink); background: var(--paper) }
.from-caller { align-self: end; border-radius: 1rem 1rem 0.2rem; background: #35517a }
.from-noise { align-self: center; font-style: italic; color: var(--mist) }

.replies { display: flex; gap: 0.5rem; padding: 0.7rem; border-top: 1px solid var(--edge); background: var(--dusk) }
small { margin: auto; font: italic 1rem var(--serif); color: var(--mist) }

button {
  flex: 1;
  min-width: 0;
  height: auto;
  padding: 0 0.6rem;
  border: 1px solid #6484b4;
  border-radius: 0.7rem;
  font: 1.1rem / 1.1 var(--serif);
  white-space: normal;
  color: var(--paper);
  background: #35517a;
  touch-action: manipulation;
}

button:hover { background: #436599 }

@keyframes arrive {
  from { opacity: 0; translate: 0 0.5rem }
}

@media (prefers-reduced-motion: reduce) {
  p { animation: none }
}
