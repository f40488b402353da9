@import "stet/look";

@palette { color: #3f7238; gray: warm }

:root { --earth: #e4d5b2; --radius: 10px; --font-size: 14px }

/* A leg has the same color wherever it appears. The left ones are cool, and the right ones warm. */
.leg-left_hind { --leg: #3566c4 }
.leg-left_fore { --leg: #0b8181 }
.leg-right_hind { --leg: #c23b62 }
.leg-right_fore { --leg: #bb5d0a }

.cow-daisy { --hide: #fcfaf4; --patch: #38353a; --muzzle: #efb3a8 }
.cow-clover { --hide: #fbf4e6; --patch: #98492b; --muzzle: #efb3a8 }
.cow-bess { --hide: #d9aa6e; --patch: #b9834c; --muzzle: #6b5a52 }

label.inline { display: flex; gap: 12px; align-items: center; justify-content: space-between }
label.inline select { width: auto }

/* A high-contrast theme drops backgrounds and shadows, so whatever is drawn with them opts out, and
   uses the theme's own colors. A leg keeps its hue, mixed with the text's color to stand out. */
@media (forced-colors: active) {
  [class*="leg-"] { --leg-ink: color-mix(in srgb, var(--leg) 70%, CanvasText) }
}
