.cloud { fill: white; opacity: 0.85 }
.far-hills { fill: #c2d9bc }
.near-hills { fill: #a5c986 }
.trees { fill: #7fac7a }
.wire { fill: none; stroke: #7d8a6c; stroke-width: 7 }
.post { fill: #b09c7a }
.lane { fill: var(--earth) }
.tuft { stroke: #6f9f55; stroke-width: 16; stroke-linecap: round }
.pebble { stroke: #c8b48c; stroke-width: 20; stroke-linecap: round }
