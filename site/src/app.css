main {
  display: grid;
  grid-template: minmax(0, 1fr) auto auto / minmax(0, 1fr);
  height: 100dvh;
  background: var(--ink);
  color: var(--cream);

  /* Once a browser takes one finger for a scroll or a zoom, the page hears no more of the others. */
  touch-action: none;
}

/* A long touch would select a control's words, and never be heard to lift. */
main :global(:is(button, label)) { user-select: none; -webkit-user-select: none; }

/* No key works a control that was only pointed at, so it has no ring. */
.pointed :global(:focus-visible) { outline: none; }

.scene { grid-area: 1 / 1; }
.scene.recording { outline: 0.8vmin solid var(--red); outline-offset: -0.8vmin; }

/* The header lies over the stage's top corners, which the kit leaves empty. */
header {
  grid-area: 1 / 1;
  z-index: 1;
  display: flex;
  align-items: start;
  justify-content: space-between;
  padding: 2.6vmin 3.4vmin;
  pointer-events: none;
}

h1 {
  margin: 0;
  color: var(--cream);
  font-size: var(--title-size);
  font-weight: 900;
  line-height: 0.9;
  text-transform: uppercase;
  text-shadow: 0.07em 0.08em 0 var(--ink);
  rotate: -6deg;
}

h1 span { display: block; color: var(--gold); }
h1 span + span { color: var(--pink); font-size: 1.3em; }

.score { display: flex; gap: 1.2em; margin: 0; font-size: clamp(0.7rem, 2vmin, 1.3rem); text-align: right; }
.score dt { color: var(--lilac); font-size: 0.9em; font-weight: 700; }
.score dd { margin: 0; font-size: 2.2em; font-weight: 900; font-variant-numeric: tabular-nums; line-height: 1; }
.score div + div dd { color: var(--pink); }

/* This lies over the drummer, and lets a press through to whatever is under it. */
.wake-hint { grid-area: 1 / 1; z-index: 1; place-self: center; pointer-events: none; }
.wake-hint p {
  margin: 0;
  padding: 0.45em 0.9em;
  border: 0.15em solid var(--ink);
  border-radius: 2em;
  background: var(--gold);
  color: var(--ink);
  font-size: clamp(1rem, 4vmin, 2rem);
  font-weight: 800;
}

/* layouts.css says when these words are shown. */
.over-stage { grid-area: 1 / 1; display: grid; container-type: size; pointer-events: none; }
.turn-hint { display: none; place-self: end center; margin: 0.8rem 0; color: var(--lilac); white-space: nowrap; }
