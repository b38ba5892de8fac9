.receipt {
  color-scheme: light;
  min-width: 0;
  padding: 1.8rem clamp(0.7rem, 3vw, 1.8rem);
  font: clamp(0.7rem, 2.9vw, 0.85rem) / 1.45 var(--typed);
  color: var(--ink);
  background: var(--paper);
  /* The top and the bottom are perforated. */
  mask:
    radial-gradient(circle at top, #0000 4px, #000 4.5px) top / 14px 51% repeat-x,
    radial-gradient(circle at bottom, #0000 4px, #000 4.5px) bottom / 14px 51% repeat-x;
}

header { display: flex; gap: 1rem; align-items: center; justify-content: space-between; margin-bottom: 0.6rem }
h1 { font: 700 1.6rem var(--typed); letter-spacing: 0.08em; text-transform: uppercase }
header p, footer { font-size: 0.75rem; color: var(--faded-ink) }

.stamp {
  padding: 0.3rem 0.7rem;
  border: 4px double;
  border-radius: 0.4rem;
  font-size: 1.25em;
  text-align: center;
  text-transform: uppercase;
  color: var(--box-red);
  rotate: -6deg;
}

.notice { margin: 0.8rem 0 0.4rem; font-weight: 700; color: var(--box-red) }

.items { --row-background: var(--paper); border: 0; border-radius: 0; background: none }
.items :global(table) { font: inherit }

.items :global(:is(th, td)) {
  height: auto;
  padding: 0.35rem 0 0.35rem 0.5rem;
  border: 0;
  font: inherit;
  color: inherit;
  background: none;
}

/* The table's highlight reaches past both ends of the line that's pointed at. */
.items :global(td) { box-shadow: none }

.items :global(th) { border-bottom: 1px dashed var(--faded-ink); text-transform: uppercase }
.items :global(:is(th, td):first-child) { width: 44%; padding-left: 0; white-space: normal }

/* In a dialog, a <small> would otherwise be a block. */
.summary small { display: inline; font-size: 0.9em; white-space: nowrap; color: var(--faded-ink) }
.summary .timing-well_timed { color: #24683c }
.summary .timing-cut_off { color: var(--box-red) }

.bars { display: block; width: 100%; height: 0.65rem }
.bars rect { fill: var(--bar) }
.used { --bar: var(--ink) }
.wasted { --bar: #e7a096 }
.felt { --bar: #4680c2 }

.key { display: flex; gap: 1rem; margin: 0.4rem 0 0.6rem; font-size: 0.75rem; color: var(--faded-ink) }
.key span::before { content: ""; display: inline-block; width: 1rem; height: 0.4rem; margin-right: 0.4rem; background: var(--bar) }

dl, footer { display: block; margin: 0; padding: 0.5rem 0; border-top: 1px dashed var(--faded-ink) }
dl:empty { display: none }
dl div { display: flex; gap: 1ch; justify-content: space-between }
dt, dd { margin: 0; font: inherit; color: inherit }
dt, .amount { white-space: nowrap }
dd { text-align: end }
