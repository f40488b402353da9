.export { width: 820px; max-width: calc(100vw - 20px) }
.stack { --gap: 12px }
.buttons { justify-content: end }
.row { align-items: center }
.choices { column-gap: 18px }
h2 { margin: 0 }
input { width: 4.5em }
.positions { max-width: 100%; height: min(48dvh, 420px); font-variant-numeric: tabular-nums }
.position { padding: 3px 8px; border-radius: 6px; white-space: nowrap }
.position small { color: var(--muted-foreground) }
.planted { background: color-mix(in srgb, var(--leg) 20%, transparent) }
