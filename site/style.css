@import "stet/look";

@palette { color: #e9a23b; gray: warm }

:root {
  --font-sans: ui-rounded, system-ui, sans-serif;
  --font-heading: "Iowan Old Style", Georgia, serif;
  --radius: 10px;
  --soil: #21150f;
  --well: #3d2a1f;
  --dust: #c4ab90;
  --cream: #f7ecd6;
  --gold: #ffd84d;
  --alarm: #ff6a55;

  /* The marmot's three urges. The signs on the canvas have the same colors. */
  --bolt: #c9a4ff;
  --dive: #6cc4ff;
  --climb: #8fe08a;
}

body { background: var(--soil) }

.game {
  display: grid;
  grid-template: auto minmax(160px, 1fr) auto / minmax(0, 1fr);
  height: 100dvh;
  background: var(--soil);
  color: var(--cream);
}

/* On the smallest phones, the picture gives up some height for the stretches to be picked. */
.game.patching { grid-template-rows: auto minmax(130px, 1fr) auto }

.stage { position: relative }
.scene { position: absolute; inset: 0; cursor: pointer; user-select: none }
.scene canvas { display: block; width: 100%; height: 100% }
