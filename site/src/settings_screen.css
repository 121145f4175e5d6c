.settings { --column-width: 22rem; --gap: 1.5rem; align-items: start }
.settings form { max-width: none }
