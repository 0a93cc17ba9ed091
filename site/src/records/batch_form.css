dialog.batch-form { width: 72rem; max-width: calc(100vw - 1rem); padding-bottom: 0; background: var(--sheet); scroll-padding-bottom: 5rem }
form { display: grid; grid-template-columns: minmax(0, 1fr); align-items: start; gap: 1rem 2rem; max-width: none }
footer { position: sticky; bottom: 0; grid-column: 1 / -1; margin: 0 -0.5rem; padding: 0.75rem 0.5rem; border-top: 1px solid var(--rule); background: var(--sheet) }

@media (width >= 800px) {
  form { grid-template-columns: 21rem minmax(0, 1fr) }
  .summary { position: sticky; top: 0 }
}

.pickers { display: grid; grid-template-columns: repeat(auto-fill, minmax(16rem, 1fr)); gap: 1rem 1.5rem }
[role="radiogroup"] { display: grid; grid-template: auto 1fr / repeat(3, minmax(0, 1fr)); gap: 0.3rem }
.kind { grid-column: 1 / -1 }

.pickers label { position: relative; display: block; width: auto; overflow: hidden; border: 1px solid var(--rule); border-radius: 6px; font-size: 0.75rem; text-align: center }
.pickers label:has(:checked) { border-color: var(--primary-text); box-shadow: 0 0 0 2px var(--primary-text); font-weight: 700 }
.pickers label:has(:focus-visible) { outline: 2px solid var(--ink); outline-offset: 3px }
.pickers input { position: absolute; inset: 0; width: 100%; height: 100%; margin: 0; opacity: 0; cursor: pointer }
