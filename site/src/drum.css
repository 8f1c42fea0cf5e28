.drum { display: block; width: 100%; overflow: visible; cursor: crosshair; touch-action: none }
.tape { fill: var(--hand) }
.shadow { stroke: #3a2c18; stroke-linecap: round }
.ripple { fill: none; stroke: color-mix(in srgb, var(--hand) 85%, black) }
