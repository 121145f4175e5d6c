.pins { container-type: inline-size }

/* Each pin reserves `--span` of these columns from its page on, so the grid finds it the first row
   where it covers no other. The first row is next to the strip. */
.rows {
  --span: 44;
  position: relative;
  display: grid;
  grid-template-columns: repeat(200, .5%);
  grid-auto-columns: 0;
  grid-auto-rows: 1.8rem;
  grid-auto-flow: dense;
  padding-top: 1.1rem;
  overflow-y: clip;
}
.above .rows { padding-top: .5rem }
.above .rows, .above .pin { scale: 1 -1 }
.place { grid-column: var(--column) / span var(--span) }

/* At each width, all but one of those columns come to at least 1.7rem, which is more than a pin. */
@container (width >= 14rem) { .rows { --span: 26 } }
@container (width >= 18rem) { .rows { --span: 20 } }
@container (width >= 27rem) { .rows { --span: 14 } }
@container (width >= 38rem) { .rows { --span: 10 } }
@container (width >= 57rem) { .rows { --span: 7 } }

/* A stem runs behind the pins, and is cut off where it meets the strip. */
.stem { position: absolute; width: 1px; height: 100%; translate: -50% -100%; background: var(--input) }
.pin {
  position: absolute;
  z-index: 1;
  display: grid;
  place-items: center;
  width: 1.6rem;
  height: 1.6rem;
  translate: -50%;
  border: 1px solid var(--pin-edge, var(--input));
  border-radius: var(--pin-radius, 50%);
  background: var(--pin-paper, var(--card));
  color: var(--pin-ink, var(--muted-foreground));
  font-weight: 700;
  line-height: 1;
  text-decoration: none;
}
.pin :global(svg) { width: .85rem; height: .85rem }
