.method {
  display: grid;
  grid-template-columns: repeat(auto-fit, minmax(15rem, 1fr));
  gap: 1rem 2rem;
}

h3 { margin: 0 0 0.25rem; color: var(--dawn); font: 600 1.05rem var(--font-heading) }
p { margin: 0; color: var(--muted-foreground) }
