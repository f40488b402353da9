/* The pictures grow with the page's width, so that's held to what the window's height has room for. */
.app { max-width: max(1100px, (100dvh - 360px) * 2.15 + 384px); margin-inline: auto; padding: 10px 18px }

.workspace { display: grid; grid-template-columns: minmax(0, 1fr) 330px; gap: 12px; margin: 10px 0 0; padding: 0 }
.pictures { display: grid; grid-template: auto 1fr / minmax(0, 1fr); gap: 12px }

aside { border: 1px solid var(--border); border-radius: var(--radius); background: var(--card) }
aside > :global(section) { --gap: 8px; padding: 12px 16px }
aside > :global(section + section) { border-top: 1px solid var(--border) }

@media (width < 980px) {
  .app { padding-inline: 10px }
  .workspace { grid-template-columns: minmax(0, 1fr) }
  .pictures { display: contents }
}
