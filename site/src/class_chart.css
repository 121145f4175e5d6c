figure { margin: 0 }

/* The lanes get thinner in a large class, so that the chart stays on one screen. Once they're down
   to 2px, it grows instead. */
.bars {
  position: relative;
  display: flex;
  flex-direction: column;
  gap: 1px;
  max-height: max(15rem, var(--lanes) * 3px - 1px);
  print-color-adjust: exact;
}
.lane { flex: 0 1 1.1rem; display: flex; background: var(--secondary) }
.bar { border-radius: 0 3px 3px 0; background: var(--read) }
.bar.short { background: var(--gap-ink) }
.safe-line {
  position: absolute;
  inset-block: -.5rem -.9rem;
  width: .5rem;
  background: var(--ribbon);
  clip-path: polygon(0 0, 100% 0, 100% 100%, 50% calc(100% - .3rem), 0 100%);
  pointer-events: none;
}
figcaption {
  display: flex;
  justify-content: space-between;
  gap: 1rem;
  margin-top: 1.1rem;
  color: var(--muted-foreground);
  font-size: .85rem;
  text-align: center;
}
