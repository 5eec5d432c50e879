.notice {
  position: absolute;
  inset: 10px 10px auto;
  display: grid;
  grid-template-columns: 1fr auto;
  align-items: center;
  column-gap: 24px;
  box-sizing: border-box;
  max-width: 780px;
  margin: 0 auto;
  padding: 12px 20px 14px;
  border-radius: 14px;
  background: #21150ff0;
  box-shadow: 0 6px 24px #0005;
  animation: arrive 0.25s ease-out;
}

h2 { margin: 0 0 3px; font-size: 1.4rem }
p { margin: 0; font-size: 0.95rem; line-height: 1.35 }
.whereabouts { margin-top: 3px; color: var(--dust); font-size: 0.85rem }
.picks { margin-top: 3px; color: var(--climb); font-size: 0.85rem; font-weight: 700 }
.welcome { color: var(--gold) }
.refusal { color: var(--alarm); font-weight: 700 }
.choice { display: flex; flex-wrap: wrap; align-items: center; gap: 2px 16px; margin-top: 5px }
.record { color: var(--cream); font-size: 0.85rem }

.buttons { display: grid; grid-area: 1 / 2 / span 3; gap: 8px; min-width: 124px }
.buttons .primary { height: 44px; font-size: 1rem; font-weight: 700 }

/* A large window has room for the card in its sky, and doesn't need this. */
.fold {
  position: absolute;
  top: 4px;
  right: 6px;
  z-index: 1;
  display: none;
  width: 100px;
  height: 32px;
  min-height: 0;
  padding: 0;
  background: var(--soil);
  color: var(--cream);
  font-size: 0.82rem;
}

.fold.folded { display: block }

@media (max-width: 900px), (max-height: 760px) {
  .fold { display: block }
}

@keyframes arrive { from { opacity: 0 } }

/* On a narrow screen the card would hide the hiker, so it goes at the bottom. */
@media (max-width: 720px) {
  .notice { inset: auto 8px 8px; grid-template-columns: 1fr; padding: 10px 14px 12px }
  .buttons { grid-area: auto; grid-auto-flow: column; margin-top: 8px }
}

/* In a low window the picture is smaller, and the card has to fit between its holes. */
@media (min-width: 721px) and (max-height: 760px) {
  .notice { top: 6px; max-width: 660px; column-gap: 14px; padding: 8px 14px 10px }
}

@media (min-width: 721px) and (max-width: 900px) {
  .fold + .notice { right: 112px }
}

@media (max-width: 720px), (max-height: 760px) {
  h2 { font-size: 1.1rem }
  p { font-size: 0.82rem }
}

@media (max-width: 720px) and (max-height: 350px) {
  .notice { bottom: 3px; padding-block: 6px 9px }
  .buttons { margin-top: 4px }
  .buttons .primary { height: 32px; min-height: 0 }
}
