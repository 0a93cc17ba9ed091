/* A drawing takes --ink and --sheet from whatever it's on. */
.drawing { display: block; width: 100%; height: auto; --highlight: var(--weld) }
.drawing.bolt-on { --highlight: var(--bolt) }

.layer { --fill: var(--paint, var(--sheet)); fill: none; stroke: var(--ink); stroke-linecap: round; stroke-linejoin: round }
.tube { stroke: var(--fill) }
.plate { fill: var(--fill) }
.hole { fill: var(--sheet) }

.tone-faint { --fill: var(--sheet); stroke: color-mix(in srgb, var(--ink) 42%, var(--sheet)) }
.tone-guessed { --fill: var(--sheet); stroke: color-mix(in srgb, var(--ink) 60%, var(--sheet)) }
.tone-guessed path:not(.tube) { stroke-dasharray: 6 6; stroke-linecap: butt }
.tone-lit { --fill: var(--highlight) }

.ring { fill: #f7913d1f; stroke: #f7913d; stroke-width: 3 }
@media (prefers-reduced-motion: no-preference) { .ring { transition: cx 0.5s, cy 0.5s, r 0.5s } }
