@import "stet/look";

@palette { color: #1d5a52; gray: warm }

:root {
  --font-heading: "Iowan Old Style", "Palatino Linotype", Charter, Georgia, "Liberation Serif", serif;
  --font-stamp: ui-monospace, "SF Mono", Consolas, "DejaVu Sans Mono", monospace;
  --font-size: 15px;
  --radius: 6px;

  --desk: light-dark(#f3eee2, #141918);
  --sheet: light-dark(#fffdf7, #1e2524);
  --ink: light-dark(#1e2b2a, #e6e6dc);
  --rule: light-dark(#d9d1bd, #3a4442);

  /* Orange always means a weld, and blue a bolt-on. */
  --weld: light-dark(#f7913d, #d9701a);
  --bolt: light-dark(#7fc0e8, #3584b5);
}

body { background: var(--desk) }
