.place { min-width: 6rem; max-width: 16rem; white-space: normal; overflow-wrap: anywhere }
.summary p { margin: 0 }
.buttons { --gap: 0.25rem }

@media screen { .kept { max-width: 48rem; margin-inline: auto } }
