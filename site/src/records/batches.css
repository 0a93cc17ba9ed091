.gallery { display: grid; grid-template-columns: repeat(auto-fill, minmax(17rem, 1fr)); gap: 1rem; padding: 0; margin: 0; list-style: none }
.gallery li { margin: 0; padding: 1rem }

.title { display: flex; align-items: center; gap: 0.7rem; margin-top: 0.5rem }
.title div { flex: 1; overflow-wrap: anywhere }
h3 { margin: 0; font: 700 1.05rem/1.2 var(--font-heading) }
