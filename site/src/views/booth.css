.booth {
  display: block;
  width: 100%;
  max-height: calc(100dvh - 3rem);
  filter: drop-shadow(0 0 3rem #f4c76a26);
  user-select: none;
}

.sign { font: 700 25px var(--serif); letter-spacing: 8px; fill: var(--ink) }
.scrawl { font: italic 19px var(--serif); fill: #a5847a }

.in-use .purse > :first-child { cursor: pointer }
.falling { opacity: 0; animation: fall 450ms ease-in }

@keyframes fall {
  from { opacity: 1; transform: translateY(-40px) scale(1.6) }
  70% { opacity: 1; transform: translateY(-6px) scale(1.1, 0.7) }
  to { opacity: 1; transform: scale(1, 0.05) }
}

@media (prefers-reduced-motion: reduce) {
  .falling { animation: none }
}
