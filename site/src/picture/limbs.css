.arm { fill: none; }
.edge { stroke-width: 24; }
.sleeve { stroke-width: 18; }
.stripes { stroke: #fff; stroke-opacity: 0.42; stroke-width: 18; stroke-dasharray: 0 1 1 0; stroke-linecap: butt; }
.stick-edge { stroke-width: 11; }
.stick { stroke: #f6d49a; stroke-width: 6; }
.glove { fill: #fff; }
