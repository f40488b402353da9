.stage { position: relative; overflow: hidden; border-radius: var(--radius); background: var(--earth) }
svg { display: block; width: 100% }
.shadow { fill: #4d3d1e; opacity: 0.16 }
figure { position: relative; margin: 0 }
figcaption { position: absolute; top: 3px; left: 12px; margin: 0; font-size: 11px; color: #63563a }

.hoof-path { fill: var(--leg); stroke: white; stroke-width: 5 }
.hoof-path polyline { fill: none; stroke: var(--leg); stroke-width: 10 }

.aids { --gap: 6px; position: absolute; top: 10px; left: 10px; background: none }
.aids button { background: #fffc }
.aids [aria-pressed=true] { background: var(--primary); color: var(--primary-foreground) }

/* A phone crops the lane, so that the cow is still large enough to see. */
@media (width < 640px) {
  #side, figure :global(svg) { width: 160%; max-width: none; margin-left: -48% }
  figcaption { position: static; padding: 2px 8px 0 }
  .aids { position: static; padding: 4px 6px 6px }
}

/* She stays in sight while the controls scroll under her. */
@media (width < 640px) and (height >= 640px) {
  .stage { position: sticky; top: 0; z-index: 2 }
}
