.alert, .toolbar { margin-bottom: 1rem }
.toolbar p { flex: 1 1 22rem; font: italic 1.1rem/1.3 var(--font-heading) }

.bench { display: grid; grid-template-columns: minmax(0, 1fr) 28rem; gap: 1.5rem; align-items: start }
.work { --gap: 1.25rem; outline: none }

@media print, (width < 1000px) {
  .bench { grid-template-columns: minmax(0, 1fr); gap: 1rem }
  aside { display: contents }
}

.steps { margin-top: -0.5rem; counter-reset: step }
.steps :global([role="tab"])::before {
  counter-increment: step;
  content: counter(step) / "";
  width: 1.35rem;
  border: 1px solid;
  border-radius: 50%;
  font-size: 0.75rem;
  line-height: calc(1.35rem - 2px);
  text-align: center;
}
.steps :global([aria-selected="true"])::before { border-color: var(--primary); background: var(--primary); color: var(--primary-foreground) }

@media (width < 480px) {
  .steps :global([role="tab"])::before { content: none }
  .toolbar button { padding-inline: 0.5rem; font-size: 0.82rem }
}
