.app {
  display: grid;
  grid-template-columns: minmax(0, 1fr) 330px;
  gap: 12px 18px;
  align-items: start;
  max-width: 1700px;
  margin-inline: auto;
  padding: 12px 18px;
}

header { grid-column: 1 / -1; --gap: 6px }
h1 { margin: 0 18px 0 0; font-size: 19px }
main { display: grid; gap: 12px; grid-template-columns: minmax(0, 1fr) }

aside { border: 1px solid var(--border); border-radius: var(--radius); background: var(--card) }
aside > :global(section) { --gap: 8px; padding: 12px 16px }
aside > :global(section + section) { border-top: 1px solid var(--border) }
