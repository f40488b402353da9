section, .part { outline: none }
#shot-total { margin: 0; font-weight: 600; font-variant-numeric: tabular-nums }
.row { --gap: 6px }

.parts :global(li) { gap: 2px; padding: 4px 4px 2px }

/* A long list scrolls by itself, so that she stays in sight. */
@media (width >= 980px) {
  .parts { max-height: max(19em, 100dvh - 440px); overflow-y: auto }
}

.part { display: grid; flex: 1; gap: 2px; min-width: 0; padding-left: 5px; border-left: 3px solid transparent }
.current { border-color: var(--primary) }
.fields { display: grid; grid-template-columns: minmax(0, 1fr) auto 3.2em auto; gap: 5px; align-items: center }
.join { display: flex; gap: 5px; align-items: center; margin: 0; font-weight: 400 }
.cue { margin: 0 }
.join, .cue, .fields span { font-size: 12px; color: var(--muted-foreground) }

/* A number is read as the next button is pressed. This always has its line, or that button would
   move from under the pointer. */
.refusal { height: 1lh; margin: -3px 0 0; font-size: 12px; line-height: 1.2; white-space: nowrap }

input { width: 3.4em; padding-inline: 6px; text-align: end }
.join input { width: 2.6em; min-height: 0; padding-block: 1px }

@media (forced-colors: active) {
  .part { border-color: Canvas }
  .current { border-color: Highlight }
}
