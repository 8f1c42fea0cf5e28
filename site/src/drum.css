.drum { display: block; width: 100%; margin: 0 auto; overflow: visible; cursor: crosshair; touch-action: none }
.tape { fill: var(--hand) }
.shadow { stroke: #3a2c18; stroke-linecap: round }
.ripple { fill: none; stroke: color-mix(in srgb, var(--hand) 85%, black) }

/* In a low window the drum shrinks, so that the sheet can be seen while playing. */
.drum { max-width: max(540px, (100dvh - 360px) * 2.38) }
