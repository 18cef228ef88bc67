.brass { fill: #ffc93c; }
.bronze { fill: #d98a26; }
.chrome { fill: #c4cde6; }
.lugs { stroke: #c4cde6; stroke-width: 5; }
.wood { fill: #d9894a; }
.skin { fill: var(--cream); }
.hollow { fill: var(--ink); }
.wire { fill: none; stroke-width: 5; }
.gleam { fill: #fff; stroke: none; opacity: 0.4; }
.groove { fill: none; stroke: #c9841c; stroke-width: 1.5; }
.rivets { stroke-width: 5; }
.studs { fill: none; stroke-width: 5; stroke-dasharray: 0 12; }
