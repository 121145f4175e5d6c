.next-page { font: 600 1.35rem / 1.3 var(--font-heading) }
.next-checkpoint { --gap: .25rem }
.next-checkpoint > * { margin: 0 }
