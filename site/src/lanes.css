.track { display: contents }
.name { grid-column: 1; display: flex; gap: 7px; align-items: center; font-weight: 500; white-space: nowrap }
.name::before { content: ""; box-sizing: border-box; width: 12px; height: 12px; border: 2px solid var(--leg, transparent); border-radius: 50% }
.name.down::before { background: var(--leg) }
.sum { font-size: 13px; color: var(--muted-foreground); white-space: nowrap }

.lane {
  position: relative;
  display: flex;
  height: var(--lane-height);
  overflow: clip;
  border-radius: 4px;
  cursor: grab;
  touch-action: pan-y;
  background: linear-gradient(to left, var(--card) 1px, var(--muted) 1px) 0 / calc(100% / var(--frames));
}

.clip { position: absolute; inset-block: 0; border-radius: 8px; background: var(--leg) }
.lane:active { cursor: grabbing }
.lane:hover .clip { filter: brightness(1.12) }

/* The handles are as wide as grip.stet takes them to be. */
.clip::before, .clip::after {
  content: "";
  position: absolute;
  inset-block: 0;
  width: min(14px, 33.3%);
  background: linear-gradient(#fffc, #fffc) center / 2px 45% no-repeat;
  cursor: ew-resize;
}

.clip::after { right: 0 }

.locked { pointer-events: none }
.locked .clip::before, .locked .clip::after { content: none }

.span {
  overflow: clip;
  font-size: 12px;
  line-height: var(--lane-height);
  text-align: center;
  background: color-mix(in srgb, #5f9c4c calc(var(--down) * 17%), var(--muted));
  box-shadow: inset -1px 0 var(--card);
}

@media (width < 640px) {
  .name { gap: 4px; font-size: 12px }
  .sum { display: none }
}

@media (forced-colors: active) {
  .name::before, .lane { forced-color-adjust: none }
  .name::before { border-color: var(--leg-ink, transparent) }
  .name.down::before, .clip { background: var(--leg-ink) }
  .clip::before, .clip::after { background-image: linear-gradient(Canvas, Canvas) }

  .lane {
    color: CanvasText;
    outline-color: CanvasText;
    background-image: linear-gradient(to left, color-mix(in srgb, CanvasText 30%, Canvas) 1px, Canvas 1px);
    box-shadow: 0 0 0 1px CanvasText;
  }

  .span { background: color-mix(in srgb, CanvasText calc(var(--down) * 6%), Canvas); box-shadow: inset -1px 0 CanvasText }
}
