@import "stet/look";

@palette { color: #1d5a52; gray: warm }

:root {
  --font-heading: "Iowan Old Style", "Palatino Linotype", Charter, Georgia, "Liberation Serif", serif;
  --font-stamp: ui-monospace, "SF Mono", Consolas, "DejaVu Sans Mono", monospace;
  --font-size: 15px;
  --radius: 6px;

  --desk: light-dark(#f3eee2, #141918);
  --sheet: light-dark(#fffdf7, #1e2524);
  --ink: light-dark(#1e2b2a, #e6e6dc);
  --rule: light-dark(#d9d1bd, #3a4442);
  --canal: #143f3a;

  /* Orange always means a weld, and blue a bolt-on. */
  --weld: light-dark(#f7913d, #d9701a);
  --bolt: light-dark(#7fc0e8, #3584b5);
}

html, body { background: var(--desk) }

h2 { font-family: var(--font-heading); font-size: clamp(1.35rem, 3vw, 1.8rem); line-height: 1.2 }

.sheet { padding: clamp(0.8rem, 2.5vw, 1.5rem); border: 1px solid var(--rule); border-radius: 12px; background: var(--sheet) }

.outlined { border: 1px solid var(--rule); background: var(--sheet) }
.outlined:hover { border-color: var(--ink) }

.caption, .kind { font: 700 0.72rem/1.4 var(--font-sans); letter-spacing: 0.08em; text-transform: uppercase }
.caption { margin-bottom: 0.5rem; color: var(--muted-foreground) }
.kind.weld { color: light-dark(#a84a00, #f7a663) }
.kind.bolt { color: light-dark(#14628f, #8fcbf0) }

.dot { flex: none; width: 0.6rem; height: 0.6rem; border: 2px solid; border-radius: 50%; background: currentColor; color: var(--weld) }
.dot.bolt { color: var(--bolt) }
.dot.hollow { background: none }

/* The fleet's livery, for the drawings inside. */
.painted { --paint: light-dark(#bfe0d6, #2f7369) }

.number-plate { padding: 0.05em 0.4em; border: 1.5px solid #1e2b2a; border-radius: 0.25em; background: #f6d655; color: #1e2b2a; font: 700 0.9em var(--font-stamp) }
.stamped { font-family: var(--font-stamp); letter-spacing: 0.06em; white-space: nowrap }

/* Characters punched into bare metal. */
.stamp { display: inline-flex; flex-wrap: wrap; gap: 0.45em; padding: 0.2em 0.7em; border-radius: 4px; background: linear-gradient(#d9dcda, #b2b8b6); color: #222b2a; font: 700 1.15rem var(--font-stamp); text-shadow: 0 1px #fff9 }

@media screen { .paper-only { display: none } }

@media print {
  :root { --sheet: white; --font-size: 13px }
  html, body { background: none }
  .sheet { padding: 0; border: 0 }
  .screen-only { display: none !important }
}

.screen-head { display: flex; flex-wrap: wrap; align-items: center; gap: 0.5rem }
.screen-head hgroup { flex: 1 1 20rem }
.field-grid { display: grid; grid-template-columns: repeat(auto-fill, minmax(9rem, 1fr)); align-items: start; gap: 0.75rem }
dialog:has(.field-grid) { width: 38rem }
