@import "stet/look";
@palette { color: #8a4b22; gray: warm }

:root {
  --paper: #fbf4e2;
  --ink: #33261f;
  --font-size: 14px;
  --font-heading: "Iowan Old Style", "Palatino Linotype", Georgia, "DejaVu Serif", serif;
  --spacing: 3.5px;
}

main { display: flex; height: 100dvh; overflow: hidden; color: var(--ink); }

/* The map, and what floats over it */
.map { position: relative; flex: 1; overflow: clip; background: #2f7f95; user-select: none; }
canvas { position: absolute; width: 100%; height: 100%; touch-action: none; cursor: crosshair; }
.toolbar { position: absolute; top: 10px; left: 10px; display: flex; gap: 8px; }
.toolbar .segmented { background: #efe3c6; box-shadow: 0 1px 4px #0005; }
.hint {
  position: absolute; bottom: 12px; left: 50%; translate: -50%; width: max-content; max-width: 90%;
  margin: 0; padding: 5px 16px; border-radius: 16px; pointer-events: none;
  background: var(--ink); color: var(--paper); text-align: center;
}
