svg { display: block; width: 100%; background: #efe5cc }
.grid { stroke: #d8c9a4; stroke-width: 8; stroke-dasharray: 24 24 }
.silhouette { fill: #4d3d1e; opacity: 0.1 }
.print { fill: color-mix(in srgb, var(--leg) 62%, #efe5cc); stroke: #efe5cc; stroke-width: 8 }
.support { fill: #5f9c4c55; stroke: #3f7238; stroke-width: 14; stroke-linejoin: round }

.foot { fill: none }
.foot path { stroke: var(--leg); stroke-width: 9 }
.foot.planted path { fill: white; stroke: none }
.foot.planted circle { fill: var(--leg) }
