.whose { margin: 0; color: var(--mist) }
.whose strong { font: 1.2rem var(--serif); white-space: pre-wrap; overflow-wrap: anywhere; color: var(--lamp) }
