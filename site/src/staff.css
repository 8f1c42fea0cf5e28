.staff { display: block; width: 100%; fill: var(--ink) }
path { fill: none; stroke: var(--ink); stroke-width: 1.3 }
text { fill: var(--hand); text-anchor: middle }
.rule { stroke-width: 1; opacity: 0.45 }
.clef, .beam { stroke-width: 4 }
.cross, .press { stroke-width: 2; stroke-linejoin: round }
.box { fill: var(--hand); opacity: 0.09 }
.name { font: italic 600 14px var(--font-heading) }
.letter { font-size: 16px; font-weight: 700 }
.grace .letter { font: italic 700 15px var(--font-heading) }
.grace .glyph { scale: 0.62 }
