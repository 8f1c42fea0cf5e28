.book { grid-column: 1 / -1; margin-top: 6px }
h2, h3, p { margin: 0 }
header { display: flex; flex-wrap: wrap; align-items: baseline; gap: 2px 14px; margin-bottom: 12px }
header p { color: var(--muted-foreground); font-size: 0.85rem }
h2 { font: 600 1.4rem var(--font-heading) }
h3 { font: 600 1.1rem var(--font-heading) }

ul {
  display: grid;
  grid-template-columns: repeat(auto-fill, minmax(236px, 1fr));
  gap: 10px;
  margin: 0;
  padding: 0;
}

li { display: grid; grid-template-columns: 1fr auto; gap: 4px; margin: 0; padding: 12px 14px }
li.played { border-color: #8a7345 }
li.played h3 { color: var(--brass) }
button.icon { grid-row: span 2; align-self: start; border-radius: 50% }
.spelling { font-size: 1.05rem; font-weight: 700; word-spacing: 0.25em }
.spelling span, .tally.earned { color: var(--hand) }
.grace { font-family: var(--font-heading); font-style: italic }
.tallies, .drills { display: grid; grid-column: 1 / -1; grid-template-columns: 1fr 1fr; gap: 4px 10px }
.tallies, .offer { color: var(--muted-foreground); font-size: 0.75rem }
.offer { display: grid; gap: 2px; text-align: center }
.offer button, .best { color: var(--hand) }

@media (width >= 1000px) {
  .legend { margin-left: auto }
}
