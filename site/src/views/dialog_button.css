/* This leaves room for a table on a small phone. */
.snug { padding: clamp(0.6rem, 3vw, 1.5rem) }
