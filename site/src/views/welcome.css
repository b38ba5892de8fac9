.welcome {
  display: grid;
  grid-template: "picture title" auto "picture start" auto / 2fr 3fr;
  gap: 1.5rem 3.5rem;
  align-content: center;
  max-width: 70rem;
  min-height: 100dvh;
  margin: auto;
  padding: 1.5rem;
}

.picture { grid-area: picture; align-self: center }
hgroup { grid-area: title; align-self: end }
h1 { font-size: clamp(1.9rem, 5.4vw, 4rem); font-weight: 400; line-height: 1.05; color: var(--lamp) }
hgroup p { margin-top: 0.8rem; font: italic clamp(1rem, 2vw, 1.3rem) / 1.35 var(--serif); color: var(--paper) }

.start { grid-area: start }
ol { display: grid; gap: 0.7rem; margin: 0 0 1.8rem; padding-left: 1.4rem; font-size: 1rem; color: var(--mist) }
li::marker { color: var(--lamp); font-weight: 700 }
b { color: var(--paper) }

@media (max-width: 46rem) {
  .welcome { grid-template: "picture title" auto "start start" auto / 2fr 3fr; gap: 1.2rem; padding: 1rem }
}
