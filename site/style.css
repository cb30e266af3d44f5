@import "stet/look";

@palette { color: #f2b45c; gray: cool }

:root {
  --font-heading: "Iowan Old Style", "Palatino Linotype", Palatino, Georgia, serif;
  --radius: 10px;
  --night: #131735;
  background: var(--night);
}

main {
  display: grid;
  grid-template-columns: minmax(0, 1fr) 320px;
  height: 100dvh;
  background: var(--night);
}

.scene { position: relative; min-height: 0; }

#stage { position: absolute; width: 100%; height: 100%; }

#stage.salting { cursor: crosshair; touch-action: none; }

aside { display: flex; flex-direction: column; gap: 14px; padding: 18px 20px 12px; overflow-y: auto; }

aside section { display: grid; gap: 9px; padding-top: 14px; border-top: 1px solid #ffffff1c; }

h1 { font-size: 1.65rem; color: #fdeccd; }

h2 { font-size: 1.2rem; color: #fdeccd; }

aside p { margin: 0; color: #c3c9e8; line-height: 1.4; }

/* The buttons below stay put as the words change. */
#narration { min-height: 4.2em; }
