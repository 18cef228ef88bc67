.loop {
  display: grid;
  grid-template: "size earlier steps later record undo clear" / 8.5rem auto minmax(0, 1fr);
  align-items: center;
  gap: 0.25rem 0.6rem;
  padding: 0.25rem 1.5rem;
  background: var(--ink);
}

p { grid-area: size; }
.earlier { grid-area: earlier; }
.steps { grid-area: steps; }
.later { grid-area: later; }
.record { grid-area: record; }
.undo { grid-area: undo; }
.clear { grid-area: clear; }

.recording { background: #7a1029; }

p { margin: 0; font-weight: 700; font-variant-numeric: tabular-nums; line-height: 1.25; white-space: nowrap; }

.steps { display: grid; grid-template-columns: repeat(32, 1fr); gap: 2px; height: 2rem; }
.step { display: flex; align-items: end; overflow: hidden; border-radius: 2px; background: var(--plum); }
.step:nth-child(4n + 1) { background: #56408c; }
.step div { flex: 1; background: var(--gold); }
.step.playing { background: var(--pink); }
.step.playing div { background: #fff; }

label, button {
  display: flex;
  align-items: center;
  justify-content: center;
  gap: 0.4rem;
  min-height: 2.5rem;
  padding: 0 0.7rem;
  border-radius: var(--radius);
  background: var(--plum);
  font-weight: 700;
  white-space: nowrap;
}

label span { display: flex; align-items: center; gap: 0.4rem; }
label:has(:global(:disabled)) span { opacity: 0.5; }
:is(label:has(:global(:enabled)), button:enabled):hover { filter: brightness(1.15); }
label :global(input) { margin: 0; }
label :global(input:checked) { background-color: var(--red); }
kbd { border: 0; background: #fff2; color: inherit; }

/* Under the kit, the panel tightens in three steps. Beside the kit, layouts.css arranges it. */
@media (max-width: 1100px), (max-height: 560px) {
  .loop { grid-template-columns: 7.6rem auto minmax(0, 1fr); padding-inline: 0.8rem; }
  .loop, label, button { font-size: 0.8rem; }
}

/* The count goes above the picture, and each key below its button's name. */
@media (max-width: 900px) {
  .loop {
    grid-template:
      "earlier size  later record undo clear"
      "earlier steps later record undo clear"
      / 3.4rem minmax(0, 1fr) 3.4rem 6.6rem 3.8rem 3rem;
    gap: 0.2rem 0.3rem;
  }

  .steps { gap: 1px; height: 1.25rem; }
  label, button { padding: 0; }
  label { gap: 0.2rem; }
  button, label span { flex-direction: column; gap: 0; line-height: 1.2; }
  kbd { padding: 0; background: none; font-size: 0.6rem; }
  :is(.earlier, .later) kbd { font-size: 1rem; line-height: 0.8; }
}

/* The picture and the controls have a row each. */
@media (max-width: 620px) {
  .loop {
    grid-template:
      "size    size  steps  steps steps"
      "earlier later record undo  clear"
      / 3.4rem 3.4rem 2fr minmax(3.5rem, 1fr) minmax(2.4rem, 1fr);
    gap: 0.25rem 0.2rem;
    padding-inline: 0.5rem;
  }

  .loop, label, button { font-size: 0.72rem; }
}
