.verdict { display: flex; flex-wrap: wrap; justify-content: space-between; gap: 1rem 3rem }
.choice { flex: 0 1 26rem }
.choice button { margin-top: .6rem }
.quorum { font-size: 1.1rem; font-weight: 400 }
.safe-page { margin: 0; font: 600 clamp(2rem, 6vw, 3rem) / 1.2 var(--font-heading) }
.eyebrow { margin: 0 }
.safe-questions .prompt { font-size: 1.1rem }
