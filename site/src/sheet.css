.paper {
  --ink: #2a2119;
  --left: #086b68;
  --right: #a83f0c;
  grid-column: 1 / -1;
  padding: 10px clamp(8px, 1.6vw, 20px);
  border-radius: 14px;
  background: #f7f0df;
  color: var(--ink);
}

header { display: flex; align-items: center; gap: 4px; padding-bottom: 4px; white-space: nowrap }
h2 { margin: 0; font: 600 1.2rem var(--font-heading) }
hgroup { display: flex; flex: 1; align-items: baseline; gap: 0 12px; min-width: 0; margin: 0 }
.count { margin: 0; color: #6b5d4e; font-size: 0.85rem }
.lines { height: 206px; overflow-y: auto; scrollbar-width: thin }
.invitation { display: grid; place-content: center; gap: 8px; min-height: 90%; text-align: center }
.invitation p { margin: 0; color: #6b5d4e }
.invitation p:first-child { color: var(--ink); font: italic 1.3rem / 1.6 var(--font-heading) }
kbd { padding: 2px 9px; border-color: #b9ab92; background: white; color: var(--ink); font: 700 1rem var(--font-sans) }

/* A phone leaves room for Undo even if it isn't offered, so that no button moves when it is. */
@media (width < 520px) {
  hgroup { display: grid }
  hgroup ~ button { align-self: start }
  h2, .count { line-height: 1.2 }
}

@media (width < 420px) {
  hgroup h2 { font-size: 1.05rem }
  hgroup ~ button :global(svg) { display: none }
}

/* The paper has as many whole lines as fit in the window, up to three. */
@media (width >= 1000px) {
  .lines { height: round(down, clamp(104px, 100dvh - 545px, 312px), 104px) }
}
