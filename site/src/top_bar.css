header { display: flex; align-items: center; gap: 4px; height: 52px; padding: 0 12px 0 20px }
h1 { margin: 0 20px 0 0; font-size: 1.4rem; white-space: nowrap }
nav { display: flex; gap: 5px }

nav button {
  display: grid;
  place-content: center;
  width: 42px;
  height: 38px;
  border-radius: 8px;
  background: var(--well);
  line-height: 1.1;
  text-align: center;
}

nav small { color: #a08668; font-size: 0.7rem; line-height: 1 }
nav small.won { color: var(--gold) }
nav [aria-pressed="true"] small.won { color: #9a5b00 }
nav button:hover { background: #57402f }
nav button[aria-pressed="true"] { background: var(--cream); color: var(--soil) }

.clock { margin: 0 12px 0 auto; font-size: 1.15rem; font-weight: 700; font-variant-numeric: tabular-nums; white-space: nowrap }
