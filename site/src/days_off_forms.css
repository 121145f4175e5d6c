.weekdays { display: flex; flex-wrap: wrap; gap: .5rem 1.25rem }
.weekdays label { margin: 0 }
