.strip {
  display: grid;
  grid-template-columns: minmax(0, 1fr);
  height: .8rem;
  min-width: 9rem;
  overflow: hidden;
  border-radius: 3px;
  print-color-adjust: exact;
}

/* Each stretch is placed by its own first page, so widening one doesn't move the rest. */
.strip span { grid-area: 1 / 1; margin-left: min(var(--start), 100% - 2px) }

/* One unread page has to show, even in a long book, so it's drawn over its neighbors. */
.strip :is(.mark-gap, .mark-ahead) { order: 1; min-width: 2px }

.mark-read { background: var(--read) }
.mark-reread { background: var(--reread) }
.mark-gap { background: repeating-linear-gradient(135deg, var(--gap-ink) 0 2px, var(--gap-paper) 2px 6px) }
.mark-ahead { background: repeating-linear-gradient(90deg, var(--accent) 0 3px, var(--secondary) 3px 4px) }

.pages { position: relative }
.pages .strip { height: 3.25rem; border-radius: 5px }
.ribbon {
  position: absolute;
  inset-block: 0 -1rem;
  width: .7rem;
  translate: -100%;
  background: var(--ribbon);
  clip-path: polygon(0 0, 100% 0, 100% 100%, 50% calc(100% - .4rem), 0 100%);
  pointer-events: none;
}

@media (prefers-reduced-motion: no-preference) {
  .ribbon { transition: left .6s }
}

.scale {
  display: flex;
  justify-content: space-between;
  gap: .75rem;
  margin-top: 1.2rem;
  color: var(--muted-foreground);
  font-size: .8rem;
}
.book-strip > :global(.pins) + .scale { margin-top: .2rem }
.legend { display: flex; flex-wrap: wrap; justify-content: center; gap: .2rem .9rem; margin: 0; padding: 0 }
.legend li { display: flex; align-items: center; gap: .35rem; margin: 0 }
.legend i { width: .8rem; height: .8rem; border-radius: 2px }
