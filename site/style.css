@import "stet/look";

@palette { color: #6c8cff; gray: cool }

/* The page is dark on every screen. The light colors are for paper. */
:root {
  --font-size: 14px;
  --font-heading: "Iowan Old Style", "Palatino Linotype", Palatino, Georgia, serif;
  --sky: light-dark(#fff, #0a0f1f);
  --panel: light-dark(#fff, #111830);
  --rule: light-dark(#d5d9e6, #252f52);
  --dawn: light-dark(#8a5200, #ffd9a0);
  --alarm: light-dark(#b3172a, #ff6b78);
  --background: var(--sky);
  --card: var(--panel);
  --border: var(--rule);
  --input: light-dark(#6f7892, #7f8bb3);
  --popover: light-dark(#fff, #161e3a);
  --muted: light-dark(#f6f7fb, #19223f);
  --secondary: light-dark(#f0f2f8, #1e2848);
  --accent: light-dark(#e4e7f2, #202a4d);
  --muted-foreground: light-dark(#565e78, #a3adcc);
}

html, body { background: var(--sky) }
::placeholder { color: #7984a8 }

.page {
  max-width: 92rem;
  margin-inline: auto;
  padding: 0 clamp(0.75rem, 2.5vw, 2rem) 3rem;
  background: var(--sky);
}

/* Each job has a tone, and each kind of night has one too. */
.tone-cool_1 { --tone: #41589f }
.tone-cool_2 { --tone: #5a79c4 }
.tone-cool_3 { --tone: #3a76a6 }
.tone-dim { --tone: #18203d }
.tone-lit { --tone: #7fe0b2 }
.tone-warm_1 { --tone: #ffc247 }
.tone-warm_2 { --tone: #f6efb4 }
.tone-warm_3 { --tone: #f58f4e }
.tone-warm_4 { --tone: #e393d0 }
.tone-failed { --tone: #ff3552 }
.kind-ordinary { --tone: #86a8ff }
.kind-after_weekend { --tone: #4fd1d9 }
.kind-after_holiday { --tone: #9be07a }
.kind-month_end { --tone: #d3a4ff }
.kind-closed { --tone: #8b93a9 }

.swatch, .dot { display: inline-block; flex: none; background: var(--tone) }
.swatch { width: 0.9rem; height: 0.55rem; border-radius: 2px }
.dot { width: 0.5rem; height: 0.5rem; border-radius: 50% }

.legend {
  display: flex;
  flex-wrap: wrap;
  gap: 0.25rem 1rem;
  margin: 0.9rem 0 0;
  padding: 0;
  list-style: none;
  color: var(--muted-foreground);
  font-size: 0.8rem;
}

.legend li { display: flex; align-items: center; gap: 0.4rem; margin: 0 }

/* A job's number on the chain is the same in the lens and in the panel beside it. */
.on-chain > span::before, .chain li::before {
  display: inline-block;
  min-width: 15px;
  margin-right: 0.3rem;
  padding-inline: 3px;
  border-radius: 8px;
  background: var(--foreground);
  color: var(--sky);
  font-size: 10px;
  font-weight: 700;
  line-height: 15px;
  text-align: center;
  vertical-align: 1px;
}

.masthead {
  display: flex;
  flex-wrap: wrap;
  align-items: center;
  gap: 0.5rem 1rem;
  padding-block: 0.9rem;
}

.masthead h1 { display: flex; align-items: center; gap: 0.5rem; margin: 0; font-size: 1.15rem }
.masthead h1 svg { color: var(--dawn) }
.masthead .source { margin: 0; color: var(--muted-foreground) }
.masthead .end { margin-left: auto }

.chapter { margin-top: 2.75rem }
.chapter > hgroup { max-width: 52rem; margin-bottom: 1rem }
.chapter > hgroup h2 { font: 600 1.6rem/1.3 var(--font-heading) }
.named { display: inline-flex; align-items: center; gap: 0.5rem }

.workbench {
  display: grid;
  grid-template-columns: minmax(0, 1fr) 26rem;
  align-items: start;
  gap: 1.25rem;
}

.panel {
  display: grid;
  grid-template-columns: minmax(0, 1fr);
  grid-auto-rows: max-content;
  gap: 0.8rem;
  padding: 1rem 1.1rem;
  border: 1px solid var(--rule);
  border-radius: 12px;
  background: var(--panel);
}

.panel h2 { margin: 0; font: 600 1.35rem/1.3 var(--font-heading) }

.panel tr { --row-background: var(--panel) }
.panel tbody tr:hover { --row-background: var(--muted) }
.panel tbody tr:has([aria-current]) { --row-background: var(--accent) }
.panel th { background: var(--panel) }
.compact :is(th, td) { height: auto; padding: 0.25rem 0.4rem; font-size: 0.85rem }

.winning .panel + .panel { margin-top: 1.25rem }
.winning h3 { margin: 0; font: 600 1.35rem/1.3 var(--font-heading) }
.winning .wraps { min-width: 5.2rem; white-space: normal; overflow-wrap: anywhere }
.winning .outcome { margin: 0; font-weight: 600 }

.winning header {
  display: flex;
  flex-wrap: wrap;
  align-items: center;
  justify-content: space-between;
  gap: 0.5rem 1rem;
}

.winning header label { display: flex; align-items: center; gap: 0.6rem; white-space: nowrap }

@media (min-width: 62.01rem) {
  .workbench > .panel {
    position: sticky;
    top: 0.75rem;
    max-height: calc(100dvh - 1.5rem);
    overflow-y: auto;
  }
}

/* With no room beside the stack, the open night stays in view along the bottom of the window. */
@media (max-width: 62rem) {
  .workbench { display: flex; flex-direction: column; align-items: stretch }

  .workbench > .night-panel {
    position: sticky;
    bottom: 0;
    z-index: 5;
    max-height: 36dvh;
    overflow-y: auto;
    box-shadow: 0 -8px 24px #000;
  }
}

/* A narrow table of jobs has no room for retries. A column's class wouldn't reach its heading. */
@media (max-width: 48rem) {
  .jobs :is(th, td):nth-child(5) { display: none }
  .jobs .row-link { overflow-wrap: anywhere }
}

@media (max-width: 36rem) {
  .panel { padding-inline: 0.6rem }
  .masthead .end { margin-left: 0 }
}
