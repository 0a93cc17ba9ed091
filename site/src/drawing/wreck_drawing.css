svg { --paint: light-dark(hsl(var(--hue) 70% 76%), hsl(var(--hue) 45% 42%)); display: block; width: 100% }

.puddle { fill: #5c9aa633 }
.weed { fill: none; stroke: #5b8a3c; stroke-width: 5; stroke-linecap: round }
.mud { fill: #7d6547; stroke: #4d3c27; stroke-width: 2; stroke-linecap: round }
