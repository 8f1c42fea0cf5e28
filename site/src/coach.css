.coach { display: grid; grid-template-rows: 1fr auto auto; padding: 2px 20px }
section { display: grid; align-content: start; gap: 4px; padding: 9px 0 }
section + section { border-top: 1px solid var(--panel-edge) }
h2, p { margin: 0 }

h2 {
  color: var(--muted-foreground);
  font: 600 0.7rem var(--font-sans);
  letter-spacing: 0.12em;
  text-transform: uppercase;
}

.title { color: var(--brass); font: 600 2rem / 1.1 var(--font-heading) }
.title.waiting { font-style: italic }
.finding { color: var(--hand, var(--foreground)); font-size: 1rem; font-weight: 600 }
.waiting { color: var(--muted-foreground); font-weight: 400 }
.advice { color: var(--muted-foreground); font-size: 0.8rem; line-height: 1.35 }
.latest { grid-template-rows: auto auto 1fr auto }
.suggestion { display: flex; flex-wrap: wrap; align-items: baseline; gap: 2px 6px; font-size: 0.8rem }
kbd { padding: 1px 5px; border: 1px solid var(--hand); background: none; color: var(--hand); font-weight: 700 }

svg { width: 100%; max-width: 400px }
text { fill: var(--muted-foreground); font-size: 11px }
circle { fill: var(--hand, var(--foreground)); opacity: 0.55 }
.even { fill: var(--panel-edge) }
.axis { stroke: #5c5147 }
.needle { stroke: var(--brass); stroke-width: 3; stroke-linecap: round }

.level { display: grid; grid-template-columns: 2.6em 1fr 2.8em; align-items: center; gap: 8px; font-size: 0.85rem }
.percent { text-align: right; font-variant-numeric: tabular-nums }
.track { overflow: hidden; border-radius: 5px; background: var(--panel-edge) }
.track div { height: 10px; background: var(--hand); transition: width 150ms }

@media (height < 720px) {
  section { gap: 2px; padding: 4px 0 }
}
