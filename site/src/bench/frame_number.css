form { display: grid; gap: 0.75rem; max-width: none }
.entry { display: flex; align-items: end; gap: 0.6rem }
.entry label { flex: 0 1 20rem; min-width: 0 }
.entry input, .entry button { height: 3rem }
.entry input { font-size: 1.4rem; letter-spacing: 0.2em; text-transform: uppercase }
[role="radiogroup"] { gap: 0.4rem 1.5rem }

.notation kbd { color: var(--ink); font: 700 0.9rem var(--font-stamp) }
.notation { display: flex; flex-wrap: wrap; gap: 0.3rem 1.5rem; font-size: 0.85rem }

.scraps { padding: 0; margin: 0; border-bottom: 1px solid var(--rule); list-style: none }
.scraps li { display: flex; flex-wrap: wrap; align-items: center; gap: 0.3rem 0.8rem; margin: 0; padding: 0.5rem 0; border-top: 1px solid var(--rule) }
.scraps .caption { width: 6rem; margin: 0 }
.scraps button { margin-inline-start: auto }
