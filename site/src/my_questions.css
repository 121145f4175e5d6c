.pin-open { --pin-edge: var(--primary); --pin-paper: var(--primary); --pin-ink: var(--primary-foreground) }
.pin-answered { --pin-edge: var(--success-mark); --pin-paper: var(--success-soft); --pin-ink: var(--success) }

.anchor { scroll-margin-top: 5rem }
.locked {
  padding: .8rem 1.25rem;
  border: 1px dashed var(--input);
  border-radius: var(--radius);
  color: var(--muted-foreground);
}
