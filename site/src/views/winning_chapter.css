h3 { margin: 0; font: 600 1.35rem/1.3 var(--font-heading) }
p { margin: 0 }

header {
  display: flex;
  flex-wrap: wrap;
  align-items: center;
  justify-content: space-between;
  gap: 0.5rem 1rem;
}

header label { display: flex; align-items: center; gap: 0.6rem; white-space: nowrap }
