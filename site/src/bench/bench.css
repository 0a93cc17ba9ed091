.bench { display: grid; grid-template-columns: minmax(0, 1fr) 26rem; gap: 1.5rem; align-items: start }
.work { --gap: 1.25rem; outline: none }

@media print, (width < 1000px) {
  .bench { grid-template-columns: minmax(0, 1fr) }
}

.steps { position: relative; margin-top: -0.5rem; counter-reset: step }
.steps :global([role="tab"])::before {
  counter-increment: step;
  content: counter(step) / "";
  width: 1.35rem;
  border: 1px solid;
  border-radius: 50%;
  font-size: 0.75rem;
  line-height: calc(1.35rem - 2px);
  text-align: center;
}
.steps :global([aria-selected="true"])::before { border-color: var(--primary); background: var(--primary); color: var(--primary-foreground) }
.steps > button { position: absolute; inset: 0.3rem 0 auto auto }

@media (width < 600px) {
  .steps { display: flex; flex-direction: column-reverse }
  .steps > button { position: static; align-self: end }
}
