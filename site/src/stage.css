.stage {
  display: grid;
  grid-template-rows: 1fr auto;
  align-items: center;
  container-type: inline-size;
  overflow: hidden;
  background: radial-gradient(70% 85% at 50% 22%, #4d3c2b, #2a221b 55%, #1b1713);
  user-select: none;
  -webkit-user-select: none;
}

.pads { display: flex; align-items: center; justify-content: space-between; gap: 10px 20px; padding: 0 12px 12px }

.pad {
  display: flex;
  flex: 0 1 320px;
  align-items: center;
  gap: 12px;
  padding: 8px 12px 6px;
  border: 1px solid var(--panel-edge);
  border-radius: 10px;
  background: #120f0cb0;
  cursor: pointer;
  touch-action: none;
}

.placement { flex: 0 1 150px; gap: 2px; color: var(--brass); text-align: center }
.placement input { width: 100%; min-width: 70px }
.pad.down { border-color: var(--hand) }
.pad svg { flex: 1; min-width: 0; overflow: visible }
.cap { display: grid; justify-items: center; gap: 5px; color: var(--hand); font-size: 0.75rem; line-height: 1.2 }

kbd {
  display: grid;
  place-items: center;
  min-width: 42px;
  height: 38px;
  border: 0;
  border-radius: 8px;
  background: var(--hand);
  box-shadow: 0 3px color-mix(in srgb, var(--hand) 50%, black);
  color: var(--room);
  font: 700 1.25rem var(--font-sans);
}

.down kbd { translate: 0 3px; box-shadow: none }
.hop { fill: none; stroke: #7b6e61 }
.hop.lit { fill: color-mix(in srgb, var(--hand) 35%, transparent); stroke: var(--hand) }
text { fill: var(--muted-foreground); font-size: 11px; text-anchor: middle }
text.lit { fill: var(--hand) }

@container (width < 760px) {
  text { font-size: 13px }
}

@container (width < 560px) {
  .pads { display: grid; grid-template-columns: 1fr 1fr; gap: 10px }
  .placement { grid-area: 1 / 1 / 2 / 3; display: flex; align-items: center }
  .placement span { flex: 0 0 5em }
  .pad { flex-direction: column; align-items: stretch; padding: 14px 8px 8px }
  .pad svg { flex: none }
}
