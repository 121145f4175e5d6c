.welcome {
  display: grid;
  grid-template-columns: repeat(auto-fit, minmax(min(20rem, 100%), 1fr));
  gap: 2.5rem 4rem;
  place-content: center;
  align-items: center;
  max-width: 64rem;
  min-height: 100dvh;
  margin-inline: auto;
  padding: 2rem 1.5rem;
}
.brand { display: flex; align-items: center; gap: .5rem; font-weight: 600 }
h1 { font-size: clamp(2rem, 5vw, 3rem); line-height: 1.1 }
.muted { font-size: 1.1rem }
