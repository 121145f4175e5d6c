.figures { display: grid; grid-template-columns: 1.3fr 1fr 1fr; gap: 1rem 1.5rem; margin: 0 }
dd { margin: 0 }
.figure { font: 600 1.75rem / 1.35 var(--font-heading) }
.muted { font-size: .875rem }

@media (width < 44rem) {
  .figures { grid-template-columns: 1fr 1fr }
  .pace { grid-column: 1 / -1 }
  .figure { font-size: 1.5rem }
}
