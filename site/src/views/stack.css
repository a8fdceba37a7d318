.stack-card {
  --gutter: 2.6rem;
  padding: 0.9rem 1rem 1rem;
  border: 1px solid var(--rule);
  border-radius: 12px;
  background: #070b18;
}

.toolbar { display: flex; flex-wrap: wrap; align-items: center; gap: 0.5rem 1rem }

.hint { margin: 0; color: var(--muted-foreground); font-size: 0.85rem }

.time-axis {
  position: sticky;
  top: 0;
  z-index: 3;
  height: 1.9rem;
  margin: 0.3rem 0 0 var(--gutter);
  background: #070b18;
  box-shadow: calc(-1 * var(--gutter)) 0 #070b18;
  color: var(--muted-foreground);
  font-size: 0.75rem;
}

.time-axis span { position: absolute; bottom: 0.3rem; translate: -50%; white-space: nowrap }
.time-axis .opening { color: var(--dawn); font-weight: 600 }

.nights { position: relative; margin-left: var(--gutter); background: #2a0f1c }

/* The sky lightens toward opening time, and what's left of the red beyond it is the late zone. */
.dawn {
  position: absolute;
  inset-block: 0;
  border-right: 1.5px solid var(--dawn);
  background: linear-gradient(to right, #070b18 50%, #141938 76%, #35264a 92%, #69404a);
}

.rows { position: absolute; inset: 0; overflow: hidden }
hr { position: absolute; height: 100%; margin: 0; border: 0; border-left: 1px solid #ffffff12 }
.night { position: absolute; left: 0; width: 100%; shape-rendering: crispEdges }
.night.open { visibility: hidden }
path { fill: var(--tone) }

/* Animating a transform would give each row its own layer, and Chromium runs out of room for them. */
@media (prefers-reduced-motion: no-preference) {
  .night { transition: top 0.35s ease-out, height 0.35s ease-out, left 0.35s ease-out }
}

h3 {
  position: absolute;
  margin: 0.6rem 0 0 0.9rem;
  font: 600 0.8rem var(--font-sans);
  letter-spacing: 0;
}

h3 small { margin-left: 0.5rem; color: var(--muted-foreground); font-weight: 400 }

.month {
  position: absolute;
  left: calc(-1 * var(--gutter));
  color: var(--muted-foreground);
  font-size: 0.75rem;
  line-height: 1;
}

.kind-mark {
  position: absolute;
  left: -0.45rem;
  width: 5px;
  height: 5px;
  margin-top: -1px;
  border-radius: 50%;
  background: var(--tone);
}

/* Opening time is in a different place on each row of a line-up, so it isn't drawn. */
.lined-up { background: none }
.lined-up .dawn { display: none }

.shift-mark { position: absolute; inset-inline: 0; border-top: 1px dashed #fff }

.shift-mark span {
  position: absolute;
  right: 0;
  bottom: 3px;
  padding: 0.1rem 0.5rem;
  border-radius: 6px;
  background: var(--popover);
  font-size: 0.8rem;
  font-weight: 600;
}

@media (max-width: 36rem) {
  .stack-card { --gutter: 2.2rem; padding-inline: 0.6rem }
  .time-axis span:has(+ .opening), .time-axis .opening + span { display: none }
}
