.verdict { display: flex; flex-wrap: wrap; justify-content: space-between; gap: 1rem 3rem }
.safe-page { margin: 0; font: 600 clamp(2rem, 6vw, 3rem) / 1.2 var(--font-heading) }
.eyebrow { margin: 0 }
.safe-questions .prompt { font-size: 1.1rem }
