.headline {
  display: flex;
  flex-wrap: wrap;
  align-items: end;
  gap: 0.75rem 2rem;
  margin: 0.5rem 0 1.1rem;
}

hgroup { flex: 1 1 34rem }
h2 { color: var(--dawn); font: 600 clamp(1.45rem, 2.4vw, 2.1rem)/1.2 var(--font-heading) }
p { margin-top: 0.3rem }

dl {
  display: flex;
  flex: 0 1 26rem;
  justify-content: space-between;
  margin: 0;
  padding-inline: 1.1rem;
}

dl div { display: flex; flex-direction: column-reverse }
dt { color: var(--muted-foreground); font-size: 0.8rem }
dd { margin: 0; font-size: 1.6rem; font-weight: 600; line-height: 1.2 }
