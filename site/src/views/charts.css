svg { display: block; width: 100% }
.mark { stroke: var(--edge); stroke-width: 1.2 }

.stopwatch { max-width: 8.5rem }
.stopwatch text { font: 24px var(--serif); fill: var(--paper) }
.face { fill: var(--night); stroke: var(--edge) }
.lap { fill: none; stroke: var(--tint); stroke-width: 7 }

.spread { font-size: 12.5px; fill: var(--mist) }
.spread g { fill: var(--tint) }
.spread circle { opacity: 0.65 }
.real { stroke: var(--paper); stroke-dasharray: 3 3 }

.shares { max-width: 24rem; margin: auto; font-size: 11.5px; fill: var(--mist) }
.shares rect { fill: var(--lamp) }
.shares g text { fill: var(--paper); stroke: var(--dusk); stroke-width: 3; paint-order: stroke }
