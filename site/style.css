@import "stet/look";

@palette { color: #f3c77a; gray: cool }

:root {
  --radius: 10px;
  --font-size: 14px;
  --font-heading: "Iowan Old Style", "Palatino Linotype", Palatino, Georgia, serif;
}

html, body { margin: 0; height: 100%; overflow: hidden; background: #0b1a22; }

canvas { position: fixed; inset: 0; width: 100%; height: 100%; touch-action: none; cursor: crosshair; }

.panel {
  position: fixed;
  border: 1px solid #ffffff1c;
  border-radius: 14px;
  background: #0a141cd9;
  box-shadow: 0 6px 24px #0005;
}

.toolbar { bottom: 1rem; left: 50%; translate: -50%; display: flex; gap: 2px; padding: 6px; white-space: nowrap; }
.toolbar .primary { margin-right: 6px; }

.no-gpu { top: 45%; left: 50%; translate: -50%; padding: 1rem 1.5rem; }
