.stand { grid-column: 1 / -1; container-type: inline-size; padding: 8px clamp(8px, 1.6vw, 20px); outline: none }
h2, p, hgroup { margin: 0 }
header { display: flex; align-items: center; gap: 10px; min-height: 38px; white-space: nowrap }
hgroup { display: flex; flex: 1; flex-wrap: wrap; align-items: baseline; gap: 0 10px; min-width: 0 }
h2 { font: 600 1.2rem / 1.2 var(--font-heading) }
hgroup p, .counter { color: var(--muted-foreground); font-size: 0.85rem; line-height: 1.2 }
.counter { flex: none; min-width: 5.7em; text-align: right }
.counter strong { margin-left: 4px; color: var(--brass); font-size: 1.8rem; font-variant-numeric: tabular-nums; vertical-align: -4px }

.line { display: grid; grid-template-columns: repeat(4, minmax(0, 1fr)); gap: 4px 10px; margin-top: 4px }
.bar { display: flex; margin: 0; padding: 0; overflow: hidden; border-radius: 6px; background: var(--room); list-style: none }
.step { display: grid; flex: 1 1 0; grid-template: "extra" 13px "asked" 15px "sign" 18px / minmax(0, 1fr); place-items: center; min-width: 0; margin: 0; line-height: 1 }
.step.on-click:not(:first-child) { box-shadow: inset 1px 0 #5c5147 }
.step[aria-current] { border-radius: 6px; outline: 2px solid var(--brass); outline-offset: -2px; background: var(--panel-edge) }
.asked { color: var(--hand, var(--muted-foreground)); font-weight: 700 }
.flam::first-letter { padding-right: 1px; font: italic 700 0.9em / 1 var(--font-heading) }
.step .asked { grid-area: asked }
.step .sign { grid-area: sign }
.step .extra { grid-area: extra }
.sign { display: flex; color: #ff8585 }
.sign :global(svg) { width: 14px; height: 14px; stroke-width: 2.5 }
.mark-missed { color: var(--muted-foreground) }
.mark-good { color: #8fdc7e }
.mark-early, .mark-late { color: #ffd75e }
.extra { color: #ff8585; font-size: 0.72rem; font-weight: 700 }

.outcome { font: 600 1.1rem var(--font-heading) }
.outcome.clean { color: #8fdc7e }
.result { display: grid; gap: 8px; padding: 10px 0 4px; font-size: 0.85rem; scroll-margin: 16px }
.result ul, footer { display: flex; flex-wrap: wrap; gap: 2px 16px; margin: 0; padding: 0 }
.result li { display: flex; align-items: center; gap: 4px; margin: 0 }
.averages li { color: var(--hand); font-weight: 600 }
footer { gap: 6px }

@container (width < 1100px) {
  .line { grid-template-columns: repeat(2, minmax(0, 1fr)) }
}

@container (width < 540px) {
  .line { grid-template-columns: minmax(0, 1fr) }
  hgroup { display: grid }
  header { gap: 6px }
  h2 { font-size: 0.95rem }
  hgroup { white-space: normal }
  hgroup p, .counter { font-size: 0.75rem }
}
