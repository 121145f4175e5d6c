.shelf {
  display: grid;
  grid-template-columns: repeat(auto-fill, minmax(min(24rem, 100%), 1fr));
  gap: 1rem;
  padding: 0;
  list-style: none;
}
.book { position: relative; display: flex; gap: 1.25rem; margin: 0 }
.book:hover { border-color: var(--ring) }
.about { display: flex; flex: 1; flex-direction: column; gap: .2rem; min-width: 0 }
.about > * { margin: 0 }
.about > .standing { display: grid; gap: .4rem; margin-top: auto; padding-top: .6rem }
h3 { font-size: 1.25rem }
h3 a { color: inherit; text-decoration: none }

/* The title's link covers the whole card. */
h3 a::after { content: ""; position: absolute; inset: 0 }
