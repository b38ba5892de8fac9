.welcome {
  display: grid;
  grid-template: "picture title" auto "picture start" auto / 2fr 3fr;
  gap: 1.5rem 3.5rem;
  align-content: center;
  max-width: 70rem;
  min-height: 100dvh;
  margin: auto;
  padding: 1.5rem;
}

.picture { grid-area: picture; align-self: center }
hgroup { grid-area: title; align-self: end }
h1 { font-size: clamp(1.9rem, 5.4vw, 4rem); font-weight: 400; line-height: 1.05; color: var(--lamp) }
hgroup p { margin-top: 0.8rem; font: italic clamp(1rem, 2vw, 1.3rem) / 1.35 var(--serif); color: var(--paper) }

.start { grid-area: start }
ol { display: grid; gap: 0.7rem; margin: 0 0 1.8rem; padding-left: 1.4rem; font-size: 1rem; color: var(--mist) }
li::marker { color: var(--lamp); font-weight: 700 }
b { color: var(--paper) }

.unreadable { margin: 0 0 0.8rem; padding-left: 0.7rem; border-left: 3px solid; color: #f5a79a }

.relatives { display: grid; grid-template-columns: repeat(3, 1fr); gap: 0.7rem; margin-bottom: 1rem }
.records { --gap: 0.6rem 1.5rem }

button {
  --portrait: 5.5rem;
  flex-direction: column;
  justify-content: start;
  gap: 0.6rem;
  height: auto;
  padding: 1rem 0.5rem;
  border: 0;
  border-radius: 0.6rem;
  white-space: normal;
  color: var(--ink);
  background: var(--paper);
  transition: translate 150ms, background 150ms;
}

button:hover { background: var(--lamp); translate: 0 -3px }
button strong { display: block; font: 700 1.1rem var(--serif) }
button small { font-weight: 400; color: var(--faded-ink) }
.heard { display: block; margin-top: 0.3rem; font: 0.72rem var(--typed); color: #84211e }

@media (max-width: 46rem) {
  .relatives { grid-template-columns: 1fr }
  button { --portrait: 3rem; flex-direction: row; padding: 0.5rem 0.8rem; text-align: start }
  .welcome { grid-template: "picture title" auto "start start" auto / 2fr 3fr; gap: 1.2rem; padding: 1rem }
}
