.summary p { margin: 0 }
.buttons { --gap: 0.25rem }
