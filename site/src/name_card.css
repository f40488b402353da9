/* The card keeps its height whatever it says, so that the sliders below stay under the pointer. */
section { display: flex; flex-direction: column; min-height: 14.6em }
h2 { margin: 0; font-size: 21px; line-height: 1.2; letter-spacing: -0.02em }
p { margin: 0; line-height: 1.35 }
#soundness { font-weight: 500 }
.description { margin-top: 4px; font-size: 13px }

dl { display: grid; grid-template-columns: auto 1fr; gap: 1px 12px; margin: auto 0 0; font-size: 13px }
dt { margin: 0; font-weight: 400; color: var(--muted-foreground) }
dd { margin: 0 }
ol, li { display: flex; gap: 2px; align-items: center; margin: 0; padding: 0 }
li + li::before { content: "›"; margin-inline: 3px; color: var(--muted-foreground) }
abbr { padding: 0 6px; border-radius: 5px; font-size: 11px; font-weight: 700; text-decoration: none; color: white; background: var(--leg) }

/* The longest name has to fit on one line. */
@media (width < 350px) {
  h2 { font-size: 18px }
}
