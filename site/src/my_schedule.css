.flag { --pin-radius: 5px; --pin-ink: var(--foreground) }
.flag-reached { --pin-edge: var(--success-mark); --pin-paper: var(--success-soft); --pin-ink: var(--success) }
.flag-reached :global(svg) { fill: currentColor }
.flag-missed { --pin-edge: var(--gap-ink); --pin-paper: var(--gap-paper) }

.goals li { scroll-margin-top: 5rem }
