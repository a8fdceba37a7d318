.pair {
  display: grid;
  grid-template-columns: 32rem minmax(0, 1fr);
  align-items: start;
  gap: 1.25rem;
}

h3 { margin: 0; overflow-wrap: anywhere; font: 600 1.35rem/1.3 var(--font-heading) }

.shift { position: absolute; inset-block: 0; border-left: 1px dashed var(--dawn) }

.shift span {
  position: absolute;
  bottom: 100%;
  translate: -50%;
  color: var(--dawn);
  font-weight: 600;
  white-space: nowrap;
}

.stories {
  display: grid;
  grid-template-columns: max-content minmax(0, 1fr);
  gap: 0.4rem 1.25rem;
  margin: 0;
}

.stories dt { color: var(--foreground) }
.stories dd { margin: 0 }

@media (max-width: 72rem) {
  .pair { grid-template-columns: minmax(0, 1fr) }
}

@media (max-width: 36rem) {
  .stories { grid-template-columns: minmax(0, 1fr); gap: 0 }
  .stories dd { margin: 0 0 0.5rem 1rem }
}
