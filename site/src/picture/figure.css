.stool-legs { fill: none; stroke: #8d86b8; stroke-width: 9; }
.seat, .headband { fill: #e8403f; }
.leg-edge { fill: none; stroke-width: 36; }
.leg { fill: none; stroke: #4668d9; stroke-width: 30; }
.shirt { fill: var(--cream); }
.patch { fill: #e8403f; }
#arm-count { fill: var(--cream); stroke-width: 6; font-size: 48px; }

.hair { fill: #ff9440; }
.skin { fill: #6fe3b4; }
.white, .shoe { fill: #fff; }
.ink { fill: var(--ink); }
.line { fill: none; stroke-width: 5; }
.shine { stroke: #fff; }
.tongue { fill: var(--pink); }
.sweat { fill: #9fe4ff; }

@media (prefers-reduced-motion: no-preference) {
  .eyes { animation: blink 4.3s steps(1) infinite; }
}

@keyframes blink {
  97% { scale: 1 0.1; }
}
