.pins { position: relative; height: 2.1rem }
.pin {
  position: absolute;
  display: grid;
  place-items: center;
  width: 1.6rem;
  height: 1.6rem;
  translate: -50%;
  border: 1px solid var(--input);
  border-radius: 50%;
  background: var(--card);
  color: var(--muted-foreground);
  font-weight: 700;
  line-height: 1;
  text-decoration: none;
}
.pin::after { content: ""; position: absolute; top: 100%; width: 1px; height: .6rem; background: var(--input) }
.pin :global(svg) { width: .85rem; height: .85rem }
.pin-open { z-index: 1; border-color: var(--primary); background: var(--primary); color: var(--primary-foreground) }
.pin-answered { border-color: var(--success-mark); background: var(--success-soft); color: var(--success) }

.anchor { scroll-margin-top: 5rem }
.locked {
  padding: .8rem 1.25rem;
  border: 1px dashed var(--input);
  border-radius: var(--radius);
  color: var(--muted-foreground);
}
