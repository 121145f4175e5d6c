.choice { flex: 0 1 26rem }
.choice button { margin-top: .6rem }
.quorum { font-size: 1.1rem; font-weight: 400 }
