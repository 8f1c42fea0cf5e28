.controls { display: flex; flex-wrap: wrap; align-items: center; gap: 6px 22px }
.setting { display: flex; flex: 1 0 auto; align-items: center; gap: 10px; font-size: 0.85rem; white-space: nowrap }
.setting input { flex: 1 0 auto; width: 100px }
.amount { width: 4em; color: var(--muted-foreground); font-variant-numeric: tabular-nums }
.beats { display: flex; gap: 3px }
.beats span { width: 7px; height: 7px; border-radius: 50%; background: #5c5147 }
.beats .lit { background: var(--brass); box-shadow: 0 0 6px var(--brass) }

/* A touch screen's buttons are larger, which leaves the narrowest phone less room for Tempo. */
@media (width < 340px) {
  .setting button + input { width: 85px }
}
