.bench { display: grid; grid-template-columns: minmax(0, 1fr) 26rem; gap: 1.5rem; align-items: start }
.work { --gap: 1.25rem; outline: none }

@media (width < 1000px) {
  .bench { grid-template-columns: minmax(0, 1fr) }
}
