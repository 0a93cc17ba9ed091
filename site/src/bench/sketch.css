.sketch {
  --sheet: var(--canal);
  --ink: #f6f1e3;
  --paint: #2f7369;
  --grid: #ffffff0d 1px, transparent 1px;
  margin: 0;
  padding: 0.9rem 1.1rem;
  border-radius: 12px;
  background: linear-gradient(var(--grid)), linear-gradient(90deg, var(--grid)), var(--sheet);
  background-size: 1rem 1rem;
}

.sketch figcaption { margin: 0; color: #b9cfc8 }
