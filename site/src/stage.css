/* Every shape inherits this outline, which is most of what makes it a cartoon. */
svg {
  display: block;
  width: 100%;
  height: 100%;
  stroke: var(--ink);
  stroke-width: 3;
  stroke-linecap: round;
  stroke-linejoin: round;
  font-weight: 800;
  text-anchor: middle;
  user-select: none;
  -webkit-user-select: none;
  -webkit-tap-highlight-color: transparent;
}

svg :global(text) { paint-order: stroke; }

/* An arm that's passing over a drum mustn't take the tap that was meant for it. */
.in-front { pointer-events: none; }
