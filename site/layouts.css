/* The page has three layouts, and each window gets just one.

   Sideways  At most 560px high, and at least half as wide again, like a phone on its side.
             The loop's panel stands beside the kit.
   Upright   At least as high as it's wide. The panel is under the kit, and the footer is stacked.
   Wide      Any other window. The panel and the footer are a row each, under the kit.

   The sheets in src/ draw the wide layout, and tighten their own parts as the window shrinks. The
   other two are here, whole. Each selector starts with `main`, so that it wins over those sheets. */

/* Wide */
main { --title-size: clamp(1.2rem, min(3.4vw, 6vh), 4.5rem); }

/* Upright */
@media (orientation: portrait) {
  main footer { grid-template-columns: minmax(0, 1fr); padding: 0.8rem; font-size: 0.9rem; }
  main .caption { height: 5.5rem; }
  main .caption h2 { font-size: 1.1rem; }
  main .buttons { flex-wrap: wrap; }
  main .buttons button { flex: 1; }
  main #play { flex-basis: 100%; }

  /* In a short window the title would cover the cymbals. */
  @media (max-height: 780px) {
    main { --title-size: 1.1rem; }
    main header { padding: 0.6rem; }
  }

  /* A phone. */
  @media (max-width: 600px) {
    /* The drums go down to 27.5vw below the stage's middle, and the words take 2.1rem under that. */
    @container (min-height: calc(2 * (27.5vw + 2.1rem))) and (min-width: 15rem) {
      main .turn-hint { display: block; }
    }

    /* A tall one has room for the title above the kit. */
    @media not all and (max-height: 780px) {
      main { --title-size: 3.8vh; }
      main header { padding: 1.2rem; }
    }

    /* On a short one the buttons share a row, to leave room for the panel. */
    @media (max-height: 780px) {
      main footer { padding-block: 0 0.5rem; }
      main .buttons { flex-wrap: nowrap; gap: 0.3rem; }
      main .buttons button { min-width: 0; padding: 0; line-height: 1.2; white-space: normal; }
      main #play { flex: 1.3; min-width: 0; }
    }
  }
}

/* Sideways */
@media (max-height: 560px) and (min-aspect-ratio: 3 / 2) {
  main { --panel-width: clamp(7.4rem, 19vw, 10.5rem); }
  main :is(.scene, .wake-hint) { padding-right: var(--panel-width); }

  /* The scenery goes on behind the panel. */
  main .scene { overflow: hidden; }
  main #stage { overflow: visible; }

  /* The score is above the panel. */
  main .loop {
    grid-area: 1 / 1;
    place-self: end;
    z-index: 1;
    grid-template: "size size" "steps steps" "earlier later" "record record" "undo clear" / 4fr 3fr;
    gap: 0.2rem;
    width: var(--panel-width);
    padding: 0.3rem;
    border-top-left-radius: var(--radius);
    font-size: 0.72rem;
  }

  main .steps { grid-template-columns: repeat(16, 1fr); gap: 2px 1px; height: clamp(1.6rem, 8vh, 4rem); }

  main .loop :is(label, button) {
    min-height: clamp(2.1rem, (100vh - 14.5rem) / 3, 2.75rem);
    padding: 0;
    font-size: 0.72rem;
  }

  /* Each key goes below its button's name. */
  main .loop label { gap: 0.2rem; }
  main .loop :is(button, label span) { flex-direction: column; gap: 0; line-height: 1.2; }
  main .loop kbd { padding: 0; background: none; font-size: 0.6rem; }
  main .loop :is(.earlier, .later) kbd { font-size: 1rem; line-height: 0.8; }

  /* In a narrow or a very short window the kit comes near the title, which would cover the cymbals. */
  @media (max-aspect-ratio: 7 / 4), (max-height: 330px) {
    main { --title-size: min(2.1vw, 4vh); }
  }

  /* A very short one has no room for a third row of controls, so the panel is wider. */
  @media (max-height: 330px) {
    main { --panel-width: clamp(10.5rem, 100vw - 23.5rem, 13rem); }

    main .loop {
      grid-template:
        "size    size   size   size"
        "earlier steps  steps  later"
        "record  record record record"
        "undo    undo   clear  clear"
        / 2.9rem 1fr 1fr 2.5rem;
      padding-block: 0.15rem;
    }
  }
}
