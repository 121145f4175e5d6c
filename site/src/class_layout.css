.sections { display: flex; flex-wrap: wrap; gap: 0 1.25rem; border-bottom: 1px solid var(--border) }
.sections a {
  margin-bottom: -1px;
  padding-block: .55rem;
  border-bottom: 2px solid transparent;
  color: var(--muted-foreground);
  text-decoration: none;
}
.sections a:hover { color: var(--foreground) }
.sections a[aria-current] { border-color: currentColor; color: var(--foreground) }

@media (width < 28rem) {
  .sections { justify-content: space-between; column-gap: .4rem }
}
