.missed circle { fill: #d81e5b; }
.missed text { fill: #fff; stroke: none; font-size: 14px; }
.missed .long { font-size: 11px; }

.candidate path { fill: none; stroke: currentColor; stroke-width: 6; stroke-dasharray: 0 11; }
.candidate circle { fill: var(--ink); stroke: currentColor; }
.candidate text { fill: currentColor; stroke: none; font-size: 19px; }
.candidate .long { font-size: 15px; }

.favorite path { stroke-width: 13; stroke-dasharray: 0 17; }
.favorite circle { fill: currentColor; stroke: var(--ink); }
.favorite text { fill: var(--ink); }

.fanfare { fill: currentColor; fill-opacity: 0.25; stroke: currentColor; stroke-width: 6; }
