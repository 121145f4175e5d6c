span { display: block }
span::first-letter { text-transform: uppercase }
span:has(s) { color: var(--muted-foreground) }
