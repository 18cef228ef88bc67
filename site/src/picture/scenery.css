.wall { fill: #38206b; stroke: none; transition: fill 0.4s; }
.chorus { fill: #701f66; }
.rays { fill: #fff; fill-opacity: 0.05; stroke: none; }
.glow { fill: #ffb9e6; fill-opacity: 0.08; stroke: none; }
.floor { fill: #241340; }
.rug { fill: #17606b; }
.rug-trim { fill: none; stroke: #2c8b8f; stroke-width: 5; stroke-dasharray: 14 14; }
.stand { fill: none; stroke: #a79fd6; stroke-opacity: 0.4; stroke-width: 4; }
