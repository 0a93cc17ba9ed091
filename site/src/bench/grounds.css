h3 { margin-bottom: 0.4rem; font: 700 1.1rem var(--font-heading); break-after: avoid }
ul { padding-inline-start: 1.1rem; margin: 0 }
li { break-inside: avoid }

.reasons { padding: 0; margin: 0; list-style: none }
.reasons li { display: flex; flex-wrap: wrap; align-items: center; gap: 0 0.8rem; margin: 0; padding: 0.35rem 0; border-bottom: 1px solid var(--rule) }
.reasons li > :first-child { flex: 1 1 14rem }
.bar { display: flex; width: 8rem; height: 0.55rem; margin-inline-start: auto; background: var(--desk); print-color-adjust: exact }
.bar > span { background: var(--weld) }

.unseen { margin-top: 0.5rem }
