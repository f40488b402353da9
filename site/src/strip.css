.strip { position: relative; margin-bottom: 8px; border-radius: 4px; background: var(--muted); cursor: col-resize; touch-action: pan-y; user-select: none }
.strip > * { pointer-events: none }

.sections { display: flex; overflow: clip; border-radius: 4px 4px 0 0 }

/* Padding would make a short part wider than its share. */
.sections span {
  flex: none;
  overflow: clip;
  font-size: 11px;
  line-height: 20px;
  text-indent: 4px;
  text-overflow: ellipsis;
  white-space: nowrap;
  background: color-mix(in srgb, #5f9c4c 34%, var(--muted));
  box-shadow: inset -1px 0 var(--card);
}

.sections .joining { background: repeating-linear-gradient(135deg, var(--muted) 0 4px, var(--border) 4px 8px) }

svg { display: block; width: 100%; height: 28px }
path { stroke: var(--leg); stroke-width: 0.75 }
.cursor { position: absolute; inset-block: -3px; width: 2px; translate: -50%; background: var(--foreground) }

@media (forced-colors: active) {
  .strip { forced-color-adjust: none; color: CanvasText; outline-color: CanvasText; background: Canvas; box-shadow: 0 0 0 1px CanvasText }
  .sections span { background: color-mix(in srgb, CanvasText 28%, Canvas); box-shadow: inset -1px 0 CanvasText }
  .sections .joining { background: repeating-linear-gradient(135deg, Canvas 0 4px, color-mix(in srgb, CanvasText 25%, Canvas) 4px 8px) }
  path { stroke: var(--leg-ink) }
  .cursor { background: CanvasText; box-shadow: -1px 0 Canvas, 1px 0 Canvas }
}
