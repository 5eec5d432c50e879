header { display: flex; align-items: center; gap: 4px; height: 52px; padding: 0 12px 0 20px }
h1 { margin: 0 20px 0 0; font-size: 1.4rem; white-space: nowrap }
nav { display: flex; gap: 5px }

nav button {
  display: grid;
  place-content: center;
  gap: 2px;
  width: 42px;
  height: 38px;
  border-radius: 8px;
  background: var(--well);
  line-height: 1.1;
  text-align: center;
}

nav .hike { width: auto; padding: 0 10px; font-weight: 700 }
nav small { color: #a08668; font-size: 0.7rem; line-height: 1 }
nav small.won { color: var(--gold) }
nav [aria-pressed="true"] small.won { color: #9a5b00 }
nav button:hover { background: #57402f }
nav button[aria-pressed="true"] { background: var(--cream); color: var(--soil) }

.clock { margin: 0 12px 0 auto; font-size: 1.15rem; font-weight: 700; font-variant-numeric: tabular-nums; white-space: nowrap }

@media (max-width: 900px) {
  h1 { margin-right: 8px; font-size: 1.1rem }
  nav { gap: 3px }
  nav button { width: 34px }
  nav .hike { padding: 0 4px; font-size: 0.75rem }
  .clock { margin-right: 4px; font-size: 1rem }
}

/* The burrows and the clock move to a row of their own. */
@media (max-width: 720px) {
  header { flex-wrap: wrap; gap: 0; height: auto; padding: 2px 8px 6px 12px }
  h1 { flex: 1 0 calc(100% - 164px); margin: 0; font-size: min(1.1rem, 4.4vw) }
  header > button { width: 38px; min-width: 0 }
  nav { flex: 1 0 70%; order: 1; gap: 4px }
  nav button { flex: 1; width: auto; max-width: 48px }
  .clock { order: 2; width: 4.2em; margin-left: 0; text-align: right }
}
