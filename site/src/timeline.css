.timeline { padding: 10px 14px 14px; border: 1px solid var(--border); border-radius: var(--radius); background: var(--card) }
.transport { --gap: 6px; margin-bottom: 8px }
.transport select { width: auto }
.play { width: 6.2em }
#frame { margin-left: 6px; min-width: 7.5em; font-variant-numeric: tabular-nums }

/* This has room for the longest shot, so that an edit can't make the row wrap under the pointer. */
#frame.long { min-width: 11em }

.tracks {
  --lane-height: 30px;
  --lane-gap: 5px;
  display: grid;
  grid-template-columns: auto minmax(0, 1fr) 10.2em;
  gap: var(--lane-gap) 12px;
  align-items: center;
  user-select: none;
  font-variant-numeric: tabular-nums;
}

/* A shot's lanes aren't dragged, so they make room for the strip. */
.tracks.compact { --lane-height: 20px; --lane-gap: 4px }

.ruler {
  grid-column: 2;
  position: relative;
  height: 22px;
  font-size: 11px;
  line-height: 20px;
  color: var(--muted-foreground);
  cursor: col-resize;
  touch-action: pan-y;
}

.ruler > * { position: absolute; translate: -50%; pointer-events: none }
.playhead { z-index: 1; box-sizing: border-box; min-width: 24px; padding-inline: 3px; border-radius: 6px; text-align: center; background: var(--foreground); color: var(--card) }

.playhead::after {
  content: "";
  position: absolute;
  top: 100%;
  left: calc(50% - 1px);
  width: 2px;
  height: calc(5 * (var(--lane-height) + var(--lane-gap)) + 4px);
  background: var(--foreground);
}

@media (width < 640px) {
  .timeline { padding-inline: 10px }
  .tracks { --lane-height: 36px; grid-template-columns: auto minmax(0, 1fr); column-gap: 8px }
  #frame { display: none }
  .transport .end { margin: 0 }
}

@media (forced-colors: active) {
  .playhead { forced-color-adjust: none; background: CanvasText; color: Canvas }
  .playhead::after { background: CanvasText; box-shadow: -1px 0 Canvas, 1px 0 Canvas }
}
