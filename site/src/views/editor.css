.editor { width: min(68rem, 100vw - 1.5rem); max-width: none }
form { max-width: none }

.halves {
  display: grid;
  grid-template-columns: minmax(0, 1fr) 22rem;
  align-items: start;
  gap: 1.75rem;
}

.stack { --gap: 0.7rem; --code-min-height: 19rem; --code-max-height: 19rem }
h3 { margin: 0; font: 600 1rem/1.9 var(--font-sans) }

label textarea {
  height: 7.5rem;
  field-sizing: fixed;
  font-family: var(--font-mono, monospace);
  font-size: 0.85rem;
}

fieldset { display: flex; flex-flow: row wrap; gap: 0.3rem 0.9rem }
.times { display: grid; grid-template-columns: 1fr 1fr; gap: 0.75rem }

.notice { margin: 0; font-size: 0.85rem }
.problems p { margin: 0 0 0.2rem; overflow-wrap: anywhere; font-size: 0.85rem }
.problems { color: var(--alarm) }

footer { align-items: center }
footer p { margin: 0 auto 0 0; color: var(--muted-foreground) }

@media (max-width: 52rem) {
  .halves { grid-template-columns: minmax(0, 1fr) }
}
