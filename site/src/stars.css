.goals, ul { display: flex; flex-wrap: wrap; gap: 0 16px }
.goals { margin-top: 5px; color: var(--dust); font-size: 0.85rem }
ul { margin: 0; padding: 0; list-style: none }
li { margin: 0 }
.met { color: var(--gold); font-weight: 700 }
.best { color: var(--cream) }
