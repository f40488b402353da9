.cow { stroke: #26221f; stroke-width: 11; stroke-linejoin: round; stroke-linecap: round }
.edged { stroke-width: 22 }
.unedged { stroke: none }

/* This covers the hairline where a haunch meets the rest of its leg. */
.unedged .haunch { stroke: var(--hide); stroke-width: 6 }

.hide { fill: var(--hide) }
.far .hide { fill: color-mix(in srgb, var(--hide) 76%, #3d3a45) }
.patch { fill: var(--patch) }
.muzzle { fill: var(--muzzle) }
.skin { fill: #efb3a8 }
.hoof { fill: #4a403a }
.band { fill: var(--leg); stroke-width: 7 }
.tag { fill: #f7cf3d; stroke-width: 6 }
.ink { fill: #26221f }
.glint { fill: white }
