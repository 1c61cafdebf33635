.casting { display: flex; flex-direction: column; overflow-wrap: anywhere }
.buttons { --gap: 0.25rem; margin-top: auto }
.buttons:empty { display: none }
