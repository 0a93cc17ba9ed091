.masthead, main { padding-inline: max(clamp(0.75rem, 3vw, 2rem), (100% - 78rem) / 2) }
main { padding-block: 1rem 3rem }

.masthead { display: flex; flex-wrap: wrap; align-items: center; gap: 0.5rem 0.9rem; padding-block: 0.8rem; background: var(--canal); color: #f6f1e3 }
.masthead > :global(svg) { width: 2.3rem; height: 2.3rem; color: #f7913d; stroke-width: 1.5 }
.masthead hgroup { display: block; flex: 1 1 16rem }
.masthead h1 { font-size: 1.5rem; line-height: 1.15 }
.masthead p { margin: 0; color: #b9cfc8; font-size: 0.82rem }

nav { display: flex; flex-wrap: wrap; gap: 0.25rem }
nav a { padding: 0.4rem 0.9rem; border-radius: 2rem; color: inherit; text-decoration: none; outline-color: #f7913d }
nav a:hover { background: #ffffff1f }
nav a[aria-current] { background: #f6f1e3; color: var(--canal) }

@media (width < 480px) { nav a { padding-inline: 0.55rem } }

.alert { margin-bottom: 1rem }
