@import "stet/look";

@palette { color: #f4c76a; gray: cool }

/* Nothing in these sheets may loop, since anything that repeats on screen would be a clock. */
:root {
  color-scheme: dark;
  --night: #0d1420;
  --dusk: #1b2739;
  --edge: #3a4a63;
  --mist: #a9b6c9;
  --lamp: #f4c76a;
  --paper: #f6efdd;
  --ink: #29231c;
  --faded-ink: #695e4e;
  --box-red: #b5302a;
  --brass: linear-gradient(#fbdc92, #dca63e);
  --serif: "Iowan Old Style", "Palatino Linotype", Palatino, Georgia, "Liberation Serif", serif;
  --typed: ui-monospace, Menlo, Consolas, "Liberation Mono", monospace;
  --font-heading: var(--serif);
}

body {
  min-height: 100dvh;
  color: var(--paper);
  background: radial-gradient(70rem 50rem at 25% 20%, #22324b, transparent) no-repeat var(--night);
}

:focus-visible { outline: 2px solid var(--lamp); outline-offset: 2px }
[tabindex="-1"]:focus-visible { outline: none }

/* Stet shows its notices at the foot of the window, over the coin's button. They can wait for the bill. */
.hides-notices ~ #notices { display: none !important }

dialog { overflow-wrap: break-word; background: var(--dusk) }

kbd { border: 1px solid; font: 0.75rem var(--typed); color: inherit; background: none; opacity: 0.75 }

@media (hover: none), (max-width: 46rem) {
  kbd { display: none }
}

.during-gossip { --tint: #f59ab5 }
.during-questions { --tint: #f4c76a }
.during-silence { --tint: #82cbe8 }
