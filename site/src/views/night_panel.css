header { display: flex; align-items: start; gap: 0.1rem }
hgroup { margin-right: auto }
.kind { display: flex; align-items: center; gap: 0.4rem; margin: 0 }

.figures {
  display: flex;
  flex-wrap: wrap;
  justify-content: space-between;
  gap: 0.5rem 1rem;
  margin: 0;
}

.figures dt { color: var(--muted-foreground); font-size: 0.8rem }
.figures dd { margin: 0; font-size: 1.05rem; font-weight: 600; font-variant-numeric: tabular-nums }

.weekday {
  display: flex;
  flex-wrap: wrap;
  align-items: baseline;
  gap: 0 0.75rem;
  margin-bottom: -0.4rem;
}

.verdict { margin: 0 }

.clock-change {
  margin: 0;
  padding-left: 0.7rem;
  border-left: 2px solid var(--dawn);
  font-size: 0.85rem;
}

.peers { margin: 0 }
.peers div { position: relative; height: 1.6rem; margin-inline: 0.4rem }
.peers div > * { position: absolute }
.peers .band { inset-block: 0.2rem; border-radius: 4px; background: #ffffff16 }
.peers .dot { top: 50%; translate: -50% -50%; opacity: 0.75 }
.peers b { inset-block: 0; width: 3px; border-radius: 2px; translate: -50%; background: #fff }
figcaption { margin-top: 0.25rem; color: var(--muted-foreground); font-size: 0.75rem }

.chain { display: grid; gap: 0.4rem }
.chain h3 { margin: 0; font: 600 1.05rem var(--font-heading) }
.chain p { margin: 0 }

.chain ol {
  display: flex;
  flex-wrap: wrap;
  gap: 0.15rem 0.8rem;
  margin: 0;
  padding: 0;
  font-size: 0.85rem;
}

.chain li { margin: 0; list-style-type: ""; overflow-wrap: anywhere }
.chain li::before { content: counter(list-item) }
