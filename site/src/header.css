header { --gap: 6px }
.end { --gap: 4px }
h1 { margin: 0 22px 0 0; font-size: 19px }

.coat {
  flex: none;
  width: 24px;
  height: 24px;
  border: 1.5px solid #26221f;
  border-radius: 50%;
  background:
    radial-gradient(circle at 15% 20%, var(--patch) 38%, transparent 41%),
    radial-gradient(circle at 80% 75%, var(--patch) 22%, var(--hide) 25%);
}

.who { display: grid; min-width: 6em; line-height: 1.15; text-align: start }
.who b { font-weight: 600 }
.who small { font-size: 11.5px; font-weight: 400; color: var(--muted-foreground) }

@media (width < 900px) {
  h1 { margin: 0; flex: 1; font-size: 16px; line-height: 1.1 }
  .cows { order: 1; width: 100%; gap: 10px }
  .who { min-width: 5.2em }
}

/* The chosen tab is then filled, and gray can't be read on it. */
@media (forced-colors: active) {
  .who small { color: inherit }
}
