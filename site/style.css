@import "stet/look";

@palette { color: #8c2a24; gray: warm }

.pad svg { display: block; width: 100%; touch-action: none; cursor: crosshair }

/* A nib moving edgewise still leaves a hairline, which the outline's own stroke draws. */
.ink { fill: currentColor; stroke: currentColor; stroke-width: 1.1; stroke-linejoin: round }
