.lineup { padding: 1rem 1.1rem }
h3 { margin-bottom: 0.5rem; font-size: 1rem; font-weight: 400 }
h3 b { font-size: 1.6rem }
ul, ol { padding: 0; margin: 0; list-style: none }

.batches { display: grid; grid-template-columns: repeat(9, 1fr); gap: 0.25rem }
.batches li { margin: 0; padding: 0.25rem 0; border-radius: 4px; font: 0.8rem var(--font-stamp); text-align: center; transition: background 0.4s, color 0.4s }
.batches li:has(b) { background: var(--primary); color: var(--primary-foreground) }
.batches del { background: none; color: var(--muted-foreground) }

.candidates li { display: flex; align-items: center; gap: 0.55rem; margin: 0; padding: 0.35rem 0; border-top: 1px solid var(--rule); font-size: 0.9rem }
.name { flex: 1 }
.hints { padding: 0 0.4rem; border-radius: 1rem; color: var(--muted-foreground); white-space: nowrap }
.agrees { background: color-mix(in srgb, var(--bolt) 45%, transparent); color: var(--ink) }

mark { padding: 0; border-radius: 0; background: color-mix(in srgb, var(--weld) 45%, transparent); color: inherit; font-weight: 700 }
