.swoosh { stroke: none; }
.sparks { stroke: #fff; }
.bubble { fill: #d81e5b; }
text { fill: #fff; stroke: none; font-size: 16px; }

@media (prefers-reduced-motion: reduce) {
  .burst, .swoosh { display: none; }
}
