.stage { position: relative; overflow: hidden; border-radius: var(--radius); background: var(--earth) }
svg { display: block; width: 100% }
.shadow { fill: #4d3d1e; opacity: 0.16 }
