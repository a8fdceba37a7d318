.findings { gap: 0.5rem }
h3 { margin: 0.6rem 0 0; font: 600 1.05rem var(--font-heading) }
p { margin: 0 }
ul { margin: 0 -0.6rem; padding: 0; list-style: none }
li { margin: 0 }

button {
  width: 100%;
  padding: 0.5rem 0.6rem;
  border-radius: 8px;
  text-align: left;
  white-space: normal;
}

button:hover { background: var(--muted) }
button[aria-pressed="true"] { background: var(--accent) }
button.job { display: grid; grid-template-columns: minmax(0, 1fr); gap: 0.15rem }
button.troubled { padding-block: 0.3rem }

.title { display: flex; align-items: center; gap: 0.5rem }
.title b { overflow-wrap: anywhere }
.change { margin-left: auto; font-weight: 600; white-space: nowrap }

small {
  padding-left: 1.4rem;
  color: var(--muted-foreground);
  font-size: 0.85rem;
}
