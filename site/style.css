@import "stet/look";

@palette { color: #f2b45c; gray: cool }

:root {
  --font-heading: "Iowan Old Style", "Palatino Linotype", Palatino, Georgia, serif;
  --radius: 10px;
  --night: #131735;
  --skip-width: 6rem;
  background: var(--night);
}

main {
  display: grid;
  grid-template-columns: minmax(0, 1fr) 320px;
  height: 100dvh;
  background: var(--night);
}

/* The second row is for the raven's banner. */
.scene { position: relative; display: grid; grid-template: 1fr auto / 100%; min-height: 0; container-type: size; }

/* At least 18% of the picture is below the block, so only that much may go under the banner. */
#stage { position: absolute; grid-area: 1 / 1 / 2 / 2; width: 100%; height: min(100cqh, 121%); }

#stage.salting { cursor: crosshair; touch-action: none; }

aside { display: flex; flex-direction: column; gap: 14px; padding: 18px 20px 12px; overflow-y: auto; }

aside section { display: grid; gap: 9px; padding-top: 14px; border-top: 1px solid #ffffff1c; }

h1, h2 { margin: 0; }

h1 { font-size: 1.65rem; color: #fdeccd; }

h2 { font: 700 1.3rem var(--font-heading); color: #fdeccd; }

aside p { margin: 0; color: #c3c9e8; line-height: 1.4; }

/* The buttons below stay put as the words change. */
#narration { min-height: 4.2em; }

button:not(.primary, .danger, .ghost) { background: #ffffff1a; }

button:not(.primary, .danger):enabled:hover { background: #ffffff2b; }

.corner { position: absolute; top: 10px; right: 10px; display: flex; gap: 6px; }

.scene .corner button { background: #13173580; }

.heading { display: flex; align-items: baseline; justify-content: space-between; gap: 8px; }

aside footer { display: flex; justify-content: space-between; margin: auto -8px 0; }

/* Three buttons only fit side by side with their icons on top. */
aside footer:has(#riddles) button { flex-direction: column; gap: 2px; height: auto; padding: 6px 8px; }

dialog { background: #1a1f45; }

/* A dialog full of cards. */
dialog.gallery { width: 50rem; max-width: calc(100vw - 2rem); }

dialog header { display: flex; align-items: center; justify-content: space-between; }

.gallery ul {
  display: grid;
  grid-template-columns: repeat(auto-fill, minmax(10.5rem, 1fr));
  gap: 12px;
  margin: 14px 0;
  padding: 0;
}

.gallery li {
  display: flex;
  flex-direction: column;
  gap: 4px;
  margin: 0;
  padding: 12px;
  border-radius: 12px;
  background: #ffffff12;
}

.gallery li p { flex: 1; margin: 0 0 6px; }

.gallery canvas { width: 100%; height: auto; }

dialog.help { width: 36rem; }

#stage:focus-visible { outline-offset: -3px; }

/* On an upright screen the panel goes under the scene, and the title goes on it. */
@media (max-width: 900px) and (orientation: portrait) {
  main { display: block; height: auto; }

  .scene { height: min(118vw, 68dvh); }

  aside { padding-top: 0; overflow: visible; }

  h1 {
    position: absolute;
    top: 10px;
    right: 108px;
    width: 6em;
    font-size: 1.2rem;
    line-height: 1.05;
    text-align: right;
    text-shadow: 0 1px 4px var(--night);
  }
}
