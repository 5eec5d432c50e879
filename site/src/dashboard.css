.dashboard {
  display: grid;
  grid-template-columns: 2fr 3fr auto;
  gap: 10px 28px;
  align-items: center;
  box-sizing: border-box;
  width: min(100%, 1280px);
  height: 118px;
  margin: 0 auto;
  padding: 10px 20px 12px;
}

.gauge p { display: flex; align-items: baseline; gap: 8px; margin: 0 0 5px; white-space: nowrap }
.gauge b { display: inline-block; min-width: 3ch; font-variant-numeric: tabular-nums }
.gauge em { color: var(--tone); font-style: normal; font-weight: 700 }
.gauge small { margin-left: auto; color: var(--dust); font-size: 0.85rem }

.strength { --tone: var(--dive) }
.strength.winded { --tone: var(--climb) }
.tension { --tone: var(--dust) }
.tension.tight { --tone: var(--bolt) }
.tension.straining { --tone: var(--alarm) }

.bar { position: relative; height: 18px; overflow: hidden; border-radius: 6px; background: var(--well) }
.bar > div { position: absolute; inset-block: 0 }
.fill { background: var(--tone) }
.mark { width: 2px; margin-left: -1px; background: var(--cream); box-shadow: 0 0 0 1px var(--soil) }

.beyond {
  right: 0;
  margin-left: -3px;
  border-left: 3px solid var(--alarm);
  background: repeating-linear-gradient(135deg, #ff6a5599 0 4px, transparent 4px 9px);
}

button { width: 100%; height: 48px; padding: 0 22px; font-size: 1.05rem; font-weight: 700; user-select: none }
button[aria-pressed="true"] { background: var(--bolt); color: var(--soil); translate: 0 2px }
kbd { border: 0; background: #0002; color: inherit; box-shadow: none }

.lace { display: flex; grid-column: 1 / -1; align-items: center; gap: 10px }
.lace small { color: var(--dust) }

ol {
  display: flex;
  flex: 1;
  flex-direction: row-reverse;
  gap: 3px;
  margin: 0;
  padding: 0;
  list-style: none;
}

li { position: relative; flex: 1; height: 32px; margin: 0; border-radius: 4px; background: var(--well) }
li i { position: absolute; inset: auto 0 0; border-radius: 4px; opacity: 0.14 }
li.out i { opacity: 1 }
li.weakest { outline: 2px solid var(--alarm); outline-offset: 1px }

li span {
  position: absolute;
  inset: auto 0 0;
  color: var(--dust);
  font-size: 0.75rem;
  font-weight: 700;
  line-height: 17px;
  text-align: center;
}

li.out span { color: var(--soil) }

/* A little rock sits under each stretch that's on one. */
li.on-rock::after {
  content: "";
  position: absolute;
  top: calc(100% + 1px);
  left: calc(50% - 7px);
  border: solid transparent;
  border-width: 0 7px 9px;
  border-bottom-color: #b4bcc4;
}

@media (max-width: 900px) {
  .dashboard { grid-template-columns: 1fr 1fr auto; column-gap: 14px; padding-inline: 12px }
  .strength small, .lace small { display: none }
  ol { gap: 2px }
}

/* The button goes at the bottom, under a thumb. */
@media (max-width: 640px) {
  .dashboard { grid-template-columns: auto 1fr; height: auto; column-gap: 10px }
  .strength { width: 142px }
  .gauge p { gap: 4px; font-size: 0.78rem }
  .gauge small { font-size: 0.68rem }
  .reel { grid-column: 1 / -1; order: 1; margin-top: 4px }
  li { height: 26px }
  li span { font-size: 0.55rem }
}

@media (max-width: 359px) {
  .dashboard { column-gap: 8px }
  .strength { width: 126px }
  .gauge p { font-size: 0.72rem }
  ol { gap: 1px }
  li span { font-size: 0.5rem; letter-spacing: -0.04em }
}

/* On its side, a small phone has no height to spare for the button's own row. */
@media (min-width: 560px) and (max-width: 640px) and (max-height: 480px) {
  .dashboard { grid-template-columns: auto 1fr auto }
  .reel { grid-column: auto; order: 0; margin-top: 0 }
}

@media (max-height: 480px) {
  .dashboard { height: auto; row-gap: 5px; padding-block: 4px 11px }
  .gauge p { margin-bottom: 1px }
  .bar { height: 12px }
  button { height: 36px }
  li { height: 20px }
}

/* While patches are being picked, each stretch is a target of at least 24 pixels each way. */
.picking .lace { position: relative }
.picking li i { opacity: 0.04 }
.picking li.worn i { opacity: 0.3 }
.picking li.weakest { outline: none }

@media (max-width: 660px) {
  .picking ol { gap: 1px }
  .picking li { height: 30px }
}

@media (max-width: 623px) {
  .picking ol { flex-wrap: wrap; margin-inline: -4px }
  .picking li { flex: 0 0 calc((100% - 12px) / 12) }
}

@media (max-height: 480px) {
  .picking { padding-bottom: 4px }
  .picking li { height: 26px }
}
