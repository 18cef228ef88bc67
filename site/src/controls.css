footer {
  display: grid;
  grid-template-columns: minmax(0, 1fr) auto;
  align-items: center;
  gap: 0.4rem 1.5rem;
  padding: 0.6rem 1.5rem 0.8rem;
}

/* The caption keeps one height, so that the drums don't move under a finger as its words change. */
.caption { display: grid; align-content: center; height: 3.6rem; }
h2 { margin: 0; color: var(--gold); font-size: 1.35rem; font-weight: 800; line-height: 1.25; }
p { margin: 0; color: var(--lilac); line-height: 1.25; }

.buttons { display: flex; align-items: center; gap: 0.6rem; }
button { min-height: 2.75rem; background: var(--plum); font-weight: 700; white-space: nowrap; }
button:hover { filter: brightness(1.15); }
#play { min-width: 14rem; background: var(--gold); color: var(--ink); }
kbd { border: 0; background: #1b0e3022; color: inherit; }

@media (pointer: coarse) {
  kbd { display: none; }
}

/* The footer tightens in three steps. In an upright window, layouts.css stacks it. */
@media (max-width: 1100px), (max-height: 500px) {
  footer { gap: 0.1rem 0.8rem; padding: 0.3rem 0.8rem; font-size: 0.78rem; }
  .caption { height: 3.2rem; }
  h2 { font-size: 0.95rem; }
  button { font-size: 0.8rem; }
  #play { min-width: 8.5rem; }
  kbd { display: none; }
}

@media (max-width: 900px) {
  #play { min-width: 5.5rem; }
  button :global(svg) { display: none; }
}

@media (orientation: landscape) and (max-width: 730px) {
  h2 { font-size: 0.8rem; }
  p { font-size: 0.7rem; }
  .buttons { gap: 0.3rem; }
  button { width: 3.9rem; padding: 0; font-size: 0.72rem; line-height: 1.2; white-space: normal; }
  #play { min-width: 5rem; }
}
