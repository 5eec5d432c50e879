@import "stet/look";

@palette { color: #e9a23b; gray: warm }

:root {
  --font-sans: ui-rounded, system-ui, sans-serif;
  --font-heading: "Iowan Old Style", Georgia, serif;
  --radius: 10px;
  --soil: #21150f;
  --cream: #f7ecd6;
}

body { background: var(--soil) }

.game {
  display: grid;
  grid-template: auto minmax(180px, 1fr) auto / minmax(0, 1fr);
  height: 100dvh;
  background: var(--soil);
  color: var(--cream);
}

.game > header {
  display: flex;
  align-items: center;
  gap: 16px;
  height: 52px;
  padding: 0 16px;
}

h1 { margin: 0; font-size: 1.3rem; white-space: nowrap }

.stage { position: relative }
.stage canvas { position: absolute; inset: 0; width: 100%; height: 100% }
