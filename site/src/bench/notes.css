.notes { display: grid; grid-template-columns: repeat(auto-fill, minmax(10.5rem, 1fr)); gap: 0.5rem; padding: 0; margin: 0; list-style: none }

.note {
  display: flex;
  align-items: center;
  gap: 0.55rem;
  width: 100%;
  height: 100%;
  padding: 0.5rem 0.7rem;
  border: 1px solid var(--rule);
  border-radius: 8px;
  background: var(--sheet);
  color: var(--muted-foreground);
  text-align: start;
  cursor: pointer;
}

.note:hover { border-color: var(--ink) }
.words { display: grid; flex: 1; line-height: 1.3 }
strong { color: var(--ink) }

.set-aside { border-style: dashed; background: none }
.set-aside strong { color: inherit; text-decoration: line-through }

.unasked { --gap: 0.4rem }
