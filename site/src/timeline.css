/* These have one height, so that the drums don't move as the encore begins. */
.timeline, .credits { grid-column: 1 / -1; display: flex; align-items: center; gap: 0.3rem; height: 1.5rem; }

/* The paler stretch of each pass is its chorus. */
.pass {
  flex: 1;
  overflow: hidden;
  border-radius: 1rem;
  background: linear-gradient(90deg, var(--plum) 50%, #7d2c74 50% 90%, var(--plum) 90%);
}

.pass div { height: 0.5rem; background: var(--gold); }

.arm-number {
  flex: none;
  width: 1.4rem;
  border-radius: 50%;
  background: var(--plum);
  color: var(--lilac);
  font-size: 0.8rem;
  font-weight: 800;
  line-height: 1.4rem;
  text-align: center;
}

.grown { color: var(--ink); }

.credits { justify-content: space-between; margin: 0; padding: 0; color: var(--lilac); font-size: 0.75rem; line-height: 1; }
.credits li { display: flex; align-items: center; gap: 0.4rem; margin: 0; white-space: nowrap; }
.credits b { display: block; color: var(--cream); }

@media (max-width: 900px) {
  .credits { column-gap: 0; font-size: 0.7rem; }
  .credits li { gap: 0.2rem; }
  .rescued { display: none; }
}

@media (max-width: 560px) {
  .timeline, .credits { height: 3.2rem; }
  .credits { display: grid; grid-template-columns: repeat(3, auto); }
}
