@import "stet/look";

@palette { color: #e9b45c; gray: warm }

:root {
  color-scheme: dark;
  --font-heading: "Iowan Old Style", "Palatino Linotype", Palatino, Georgia, serif;
  --room: #15120f;
  --panel: #211c18;
  --panel-edge: #383029;
  --brass: #e9c47c;
  --left: #5fd4cb;
  --right: #ff9d6b;
}

body { background: var(--room) }

/* Whatever belongs to a hand takes that hand's color from --hand. */
.hand-left { --hand: var(--left) }
.hand-right { --hand: var(--right) }

.panel {
  border: 1px solid var(--panel-edge);
  border-radius: 14px;
  background: var(--panel);
}
