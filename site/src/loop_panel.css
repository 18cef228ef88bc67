.loop {
  display: grid;
  grid-template-columns: 8.5rem minmax(0, 1fr) auto auto auto;
  align-items: center;
  gap: 0.25rem 0.6rem;
  padding: 0.25rem 1.5rem;
  background: var(--ink);
}

.recording { background: #7a1029; }

p { margin: 0; font-weight: 700; font-variant-numeric: tabular-nums; line-height: 1.25; white-space: nowrap; }

.steps { display: grid; grid-template-columns: repeat(32, 1fr); gap: 2px; height: 2rem; }
.step { display: flex; align-items: end; overflow: hidden; border-radius: 2px; background: var(--plum); }
.step:nth-child(4n + 1) { background: #56408c; }
.step div { flex: 1; background: var(--gold); }
.step.playing { background: var(--pink); }
.step.playing div { background: #fff; }

label, button {
  display: flex;
  align-items: center;
  justify-content: center;
  gap: 0.4rem;
  min-height: 2.5rem;
  padding: 0 0.7rem;
  border-radius: var(--radius);
  background: var(--plum);
  font-weight: 700;
  white-space: nowrap;
}

label span { display: flex; align-items: center; gap: 0.4rem; }
label:has(:disabled) span { opacity: 0.5; }
:is(label:has(:enabled), button:enabled):hover { filter: brightness(1.15); }
input { margin: 0; }
input:checked { background-color: var(--red); }
kbd { border: 0; background: #fff2; color: inherit; }

@media (max-width: 1100px), (max-height: 560px) {
  .loop { grid-template-columns: 7.6rem minmax(0, 1fr) auto auto auto; padding-inline: 0.8rem; }
  .loop, label, button { font-size: 0.8rem; }
}

/* The picture and the controls have a row each. */
@media (max-width: 620px) {
  .loop { grid-template-columns: 7.6rem 1fr 3.4rem; column-gap: 0.3rem; }
  .steps { grid-column: span 2; gap: 1px; height: 1.25rem; }
  label, button { gap: 0.3rem; padding: 0; }
  label span { gap: 0.2rem; }
}

/* This is the window in which app.css leaves room beside the kit. The score is above the panel. */
@media (max-height: 560px) and (min-aspect-ratio: 3 / 2) {
  .loop {
    grid-area: 1 / 1;
    place-self: end;
    z-index: 1;
    grid-template-columns: 4fr 3fr;
    gap: 0.2rem;
    width: var(--panel-width);
    padding: 0.3rem;
    border-top-left-radius: var(--radius);
  }

  p, .steps, label { grid-column: span 2; }
  .loop, label, button { font-size: 0.72rem; }
  .steps { grid-template-columns: repeat(16, 1fr); gap: 2px 1px; height: clamp(1.6rem, 12vh, 4rem); }
  label, button { min-height: clamp(2.1rem, 12vh, 2.75rem); padding: 0; }
  label, label span { gap: 0.2rem; }
  button { flex-direction: column; gap: 0; line-height: 1.2; }
  button kbd { padding: 0; background: none; font-size: 0.6rem; }
}
