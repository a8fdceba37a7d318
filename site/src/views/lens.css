/* The heights here add up to lens_height, in drawing/rows.stet. */
.lens {
  position: absolute;
  inset-inline: 0;
  overflow: hidden;
  background: #0c1228b8;
  box-shadow: 0 0 0 1px #8fa3e8, 0 0 24px #000;
  border-radius: 4px;
  scroll-margin-block: 4rem;
}

header { display: flex; align-items: center; gap: 0.75rem; height: 32px; padding-inline: 0.9rem }
header span:not(.danger) { color: var(--dawn) }

.lane { position: relative; height: 19px }

.lane i {
  position: absolute;
  inset-block: 3px;
  min-width: 2px;
  border-radius: 3px;
  background: var(--tone);
}

.lane i.tone-failed {
  background: repeating-linear-gradient(135deg, var(--tone) 0 4px, #7d1226 4px 7px);
}

.lane span {
  position: absolute;
  overflow: hidden;
  padding-inline: 0.4rem;
  font-size: 12px;
  line-height: 19px;
  text-overflow: ellipsis;
  white-space: nowrap;
}

.lane span.first { text-align: right }
.lane small { color: var(--muted-foreground); font-size: inherit }

.on-chain i:not(:focus-visible) { outline: 1.5px solid #fff }
.on-chain span { font-weight: 600 }
.on-chain small { font-weight: 400 }
.on-chain span::before { content: attr(data-link) }

@media (max-width: 62rem) {
  .lens { scroll-margin-bottom: 39dvh }
}
