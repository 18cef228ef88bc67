.piece, .margin { cursor: pointer; }
.margin { fill: transparent; stroke: none; }
.cap { fill: var(--cream); }
.letter { fill: var(--ink); stroke: none; font-size: 19px; }
.name { fill: var(--cream); stroke-width: 4; font-size: 12px; }

.struck .cap { fill: var(--pink); }

.too-far .instrument { filter: saturate(0.3) brightness(0.62); }
.too-far .cap { fill: var(--ink); stroke: var(--lilac); stroke-width: 1.5; stroke-dasharray: 3 4; }
.too-far :is(.letter, .name) { fill: var(--lilac); }

@media (prefers-reduced-motion: reduce) {
  .instrument { transform: none; }
}

/* On a phone the names would be too small to read. */
@media (max-width: 600px), (max-height: 500px) {
  .name, .around-name { display: none; }
}
