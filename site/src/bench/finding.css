.finding { --gap: 1.25rem }
header { display: flex; flex-wrap: wrap; justify-content: space-between; column-gap: 1rem; border-bottom: 3px double var(--ink) }

.headline { display: flex; flex-wrap: wrap; align-items: center; gap: 1rem }
.headline hgroup { flex: 1 1 18rem }
.headline h2 { font-size: clamp(1.6rem, 4vw, 2.2rem) }

.rubber-stamp { padding: 0.25rem 0.8rem; border: 4px double; border-radius: 6px; color: light-dark(#a8321e, #f09a88); font: 700 1.05rem var(--font-stamp); letter-spacing: 0.12em; text-transform: uppercase; rotate: -6deg }
.rubber-stamp.settled { color: var(--primary-text) }

.particulars { display: grid; grid-template-columns: repeat(auto-fit, minmax(15rem, 1fr)); align-items: center; gap: 1rem 2rem }
dl { display: grid; grid-template-columns: auto 1fr; gap: 0.5rem 1rem; margin: 0 }
dt { color: var(--muted-foreground) }
dt, dd { margin: 0 }

.signature { grid-template-columns: repeat(auto-fit, minmax(10rem, 1fr)); gap: 1rem; break-inside: avoid }
.signature p { min-height: 3rem; margin: 0; border-bottom: 1px solid; overflow-wrap: anywhere }
.signature small { display: block }

@media screen { .signature.screen-only { display: grid } }

@media print {
  .finding { --gap: 0.9rem }
  .particulars { grid-template-columns: 16rem 1fr }
  .signature.paper-only { display: grid }
}
