.question { animation: arrive 0.25s ease-out }
@keyframes arrive { from { translate: 0.75rem 0 } }
@media (prefers-reduced-motion) { .question { animation: none } }

.choices { display: grid; grid-template-columns: repeat(3, minmax(0, 1fr)); gap: 0.9rem }

.choice, .cant-tell {
  position: relative;
  border: 1.5px solid var(--rule);
  border-radius: 10px;
  text-align: start;
  cursor: pointer;
  transition: border-color 0.15s, box-shadow 0.15s;
}

.choice:hover, .cant-tell:hover { border-color: var(--ink) }
button[aria-pressed="true"] { border-color: var(--primary-text); box-shadow: 0 0 0 2px var(--primary-text) }

.choice { display: flex; flex-direction: column; align-items: stretch; justify-content: start; gap: 0; overflow: hidden }
.words { display: grid; padding: 0.6rem 0.8rem; border-top: 1px solid var(--rule) }

.cant-tell { display: flex; width: 100%; justify-content: start; flex-wrap: wrap; align-items: center; gap: 0.2rem 0.6rem; padding: 0.75rem 0.8rem; border-style: dashed }

.key { position: absolute; inset: auto 0.7rem 0.75rem auto }
@media (width < 700px), (pointer: coarse) { .key { display: none } }

small { color: var(--muted-foreground) }

@media (width < 600px) {
  .choices { gap: 0.4rem }
  .words { padding: 0.4rem 0.45rem; font-size: 0.85rem; line-height: 1.25 }
  .choice small { font-size: 0.72rem }
}
